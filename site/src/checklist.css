.checklist { display: grid; grid-template-columns: 1fr 1fr; gap: 0.3rem; padding: 0; }

.checklist li {
  display: flex;
  align-items: center;
  gap: 0.35rem;
  margin: 0;
  padding: 0.35rem 0.4rem;
  border-radius: 8px;
  background: #f1e9d3;
  font-size: 0.8125rem;
  transition: background-color 0.4s;
}

.checklist .done { background: #cfe8bd; }
.checklist .done::after { content: "✓" / ""; margin-left: auto; font-weight: 700; color: #27632a; }
.checklist .missed { background: #f8d3cc; }

.stars { color: #d9d0b8; letter-spacing: 0.05em; line-height: 1; }
.stars .earned { color: #f0a500; }

.ending {
  position: absolute;
  left: 50%;
  top: 50%;
  translate: -50% -50%;
  display: grid;
  justify-items: center;
  gap: 0.5rem;
  width: max-content;
  padding: 1.1rem 1.6rem 1.3rem;
  border: 2px solid var(--ink);
  border-radius: 18px;
  background: var(--paper);
  box-shadow: 0 6px 0 var(--ink);
  text-align: center;
  animation: arrive 0.45s cubic-bezier(0.3, 1.6, 0.5, 1);
}

.ending .stars { font-size: 2.6rem; }
.ending h2 { font-size: 1.7rem; }
.ending .row { justify-content: center; margin-top: 0.3rem; }

@keyframes arrive {
  from { scale: 0.6; opacity: 0; }
}

@media (max-width: 50rem) {
  .ending { width: 13.5rem; padding-inline: 0.6rem; }
  .ending h2 { font-size: 1.35rem; }
}

@media (prefers-reduced-motion: reduce) {
  .ending { animation: none; }
}

/* A star that isn't earned is hollow. */
@media (forced-colors: active) {
  .stars { forced-color-adjust: none; color: transparent; -webkit-text-stroke: 1px CanvasText; }
  .stars .earned { color: CanvasText; }
}
