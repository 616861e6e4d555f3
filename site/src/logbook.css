h3 { display: flex; justify-content: space-between; align-items: baseline; font-size: 0.875rem; }
h3 small { font-size: 0.75rem; font-weight: 400; }
ul { padding: 0.3rem 0 0; }

li {
  display: grid;
  grid-template-columns: auto minmax(0, 1fr);
  align-items: center;
  column-gap: 0.5rem;
  margin: 0 -1rem;
  padding: 0.4rem 1rem;
  border-top: 1px solid var(--rule);
  font-size: 0.8125rem;
}

li.watched { background: #fff0c2; }

.letter {
  display: grid;
  place-items: center;
  width: 1.45rem;
  height: 1.45rem;
  border: 1.5px solid var(--ink);
  border-radius: 50%;
  background: #fff;
}

.up .letter { background: #c9d6dc; }
.next .letter { background: var(--ink); color: #fff; }

.losing { grid-column: 2; display: flex; align-items: center; gap: 0.3rem; font-weight: 700; color: #8f1a12; }

dl {
  grid-column: 1 / -1;
  display: grid;
  grid-template-columns: auto minmax(0, 1fr);
  align-items: center;
  gap: 0 0.4rem;
  margin: 0;
}

dt { margin: 0; padding-top: 8px; font-size: 0.75rem; font-weight: 400; color: #5a646b; }

dd {
  display: flex;
  flex-flow: row-reverse wrap;
  gap: 0.5rem;
  margin: 0;
  padding-top: 8px;
}

/* A letter looks like its bridge's button. */
@media (forced-colors: active) {
  .letter { forced-color-adjust: none; border-color: CanvasText; color: var(--ink); }
}
