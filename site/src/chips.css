.group { display: inline-flex; flex-direction: row-reverse; gap: 1px; vertical-align: middle; }

.chip {
  position: relative;
  display: inline-grid;
  place-items: center;
  flex: none;
  width: 18px;
  height: 17px;
  min-height: 0;
  padding: 0 1px 0 0;
  border: 1px solid var(--ink);
  border-radius: 4px 9px 9px 4px;
}

.chip::before { content: ""; width: 7px; height: 7px; background: #fff; }
.tulips { background: #e03a4e; }
.tulips::before { scale: 1.25; clip-path: polygon(0 0, 100% 50%, 0 100%); }
.herons { background: #2a5fd6; }
.herons::before { border-radius: 50%; }
.canaries { background: #ffc61a; }
.canaries::before { scale: 0.9; background: var(--ink); }

.impatient::after {
  content: "";
  position: absolute;
  top: -8px;
  right: 4px;
  width: 12px;
  height: 8px;
  border-right: 2px solid var(--ink);
  background: #ff7a1a;
  clip-path: polygon(0 45%, 100% 0, 100% 100%);
}

/* A rider keeps the jersey that's on the map, with a larger mark and an edge that shows on any ground. */
@media (forced-colors: active) {
  .chip { forced-color-adjust: none; border-color: CanvasText; }
  .chip::before { width: 10px; height: 10px; }
  .impatient::after { border-color: CanvasText; background: CanvasText; }
}
