/* Only the choices scroll, so that the scrambles' buttons are always in view below them. */
.picker[open] { display: flex; flex-direction: column; gap: 0; width: 42rem; padding: 0; }

/* The scroll padding brings the whole of a focused tile into view, and not just its top. */
.choices { margin: 0; padding: 1.25rem 1.5rem 0.5rem; overflow-y: auto; scroll-padding-bottom: 6rem; }

footer {
  margin: 0;
  padding: 0.75rem 1.5rem;
  border-top: 1px solid var(--rule);
}

h2 small { margin-left: 0.5rem; font: 400 0.875rem var(--font-sans); }

.tiles {
  display: grid;
  grid-template-columns: repeat(auto-fill, minmax(8.5rem, 1fr));
  gap: 0.5rem;
  margin-block: 0.75rem;
}

.tile {
  display: grid;
  justify-content: start;
  justify-items: start;
  align-content: space-between;
  gap: 0.25rem;
  padding: 0.6rem 0.65rem;
  border: 2px solid var(--rule);
  border-radius: var(--radius);
  background: #fff;
  text-align: left;
}

.tile:hover { background: #fff3cf; }
.tile[aria-current="true"] { border-color: var(--ink); }
.tile :global(.stars) { font-size: 1.2rem; }

h3 { font-size: 0.875rem; }

.set-aside {
  display: flex;
  flex-wrap: wrap;
  gap: 0.5rem;
  max-height: 8rem;
  margin: 0.25rem -0.25rem 0.5rem;
  padding: 0.25rem;
  overflow-y: auto;
}

.lookup { display: grid; grid-template-columns: minmax(0, 16rem) auto 1fr; gap: 0.25rem 0; }
.lookup button { align-self: end; margin-left: 0.5rem; }
.lookup p { grid-column: 1 / -1; scroll-margin: 0.5rem; font-size: 0.875rem; }

@media (max-width: 30rem) {
  .choices { padding-inline: 0.75rem; }

  footer {
    display: grid;
    grid-template-columns: auto auto;
    justify-content: stretch;
    gap: 0.4rem;
    padding: 0.6rem 0.75rem;
  }

  footer button { margin: 0; padding-inline: 0.3rem; gap: 0.25rem; font-size: 0.8125rem; }
  .tiles { grid-template-columns: 1fr 1fr; font-size: 0.8125rem; }
  .tile { gap: 0.1rem; padding: 0.35rem 0.45rem; }
}

/* The look would give the current tile the colors of a highlight, but its white ground stays. */
@media (forced-colors: active) {
  .tile[aria-current="true"] {
    forced-color-adjust: auto;
    border-color: Highlight;
    border-style: double;
    border-width: 5px;
    color: ButtonText;
  }
}
