.checklist { display: grid; grid-template-columns: 1fr 1fr; gap: 0.3rem; padding: 0; }

.checklist li {
  display: flex;
  align-items: center;
  gap: 0.35rem;
  margin: 0;
  padding: 0.35rem 0.4rem;
  border-radius: 8px;
  background: #f1e9d3;
  font-size: 0.8125rem;
  transition: background-color 0.4s;
}

.checklist .done { background: #cfe8bd; }
.checklist .done::after { content: "✓" / ""; margin-left: auto; font-weight: 700; color: #27632a; }
.checklist .missed { background: #f8d3cc; }
