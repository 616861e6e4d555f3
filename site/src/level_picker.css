.picker { width: 42rem; }
h2 small { margin-left: 0.5rem; font: 400 0.875rem var(--font-sans); }

.tiles {
  display: grid;
  grid-template-columns: repeat(auto-fill, minmax(8.5rem, 1fr));
  gap: 0.5rem;
  margin-block: 0.75rem;
}

.tile {
  display: grid;
  justify-content: start;
  justify-items: start;
  align-content: space-between;
  gap: 0.25rem;
  padding: 0.6rem 0.65rem;
  border: 2px solid var(--rule);
  border-radius: var(--radius);
  background: #fff;
  text-align: left;
}

.tile:hover { background: #fff3cf; }
.tile[aria-current="true"] { border-color: var(--ink); }
.tile :global(.stars) { font-size: 1.2rem; }

h3 { font-size: 0.875rem; }

.set-aside {
  display: flex;
  flex-wrap: wrap;
  gap: 0.5rem;
  max-height: 8rem;
  margin: 0.25rem -0.25rem 0.5rem;
  padding: 0.25rem;
  overflow-y: auto;
}

.lookup { display: grid; grid-template-columns: minmax(0, 16rem) auto 1fr; gap: 0.25rem 0; }
.lookup button { align-self: end; margin-left: 0.5rem; }
.lookup p { grid-column: 1 / -1; scroll-margin: 0.5rem; font-size: 0.875rem; }

@media (max-width: 30rem) {
  .tiles { grid-template-columns: 1fr 1fr; font-size: 0.8125rem; }
  .tile { gap: 0.1rem; padding: 0.35rem 0.45rem; }
}
