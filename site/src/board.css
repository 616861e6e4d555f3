.board {
  position: absolute;
  inset: 0;
  container-type: size;
  overflow: hidden;
  background: #9cc27a;
}

canvas {
  position: absolute;
  inset: 0;
  width: 100%;
  height: 100%;
}

/* The size on screen of one of the map's units. paint/screen.stet reads it too, in pixels. */
@property --unit { syntax: "<length>"; inherits: true; initial-value: 1px; }

/*
 * The map is 1310 by 910 units, buttons and all. But a button stops shrinking with it, so a small
 * map leaves --border round the outer edges of its decks, which span 1130 by 730. That's room for
 * the gap, the button, its shadow and its growth under the pointer.
 */
canvas, .bridge {
  --gap: 8px;
  --least-size: 38px;
  --border: calc(var(--gap) + var(--least-size) + 6px);
  --unit: min(
    100cqmax / 1310,
    100cqmin / 910,
    (100cqmax - 2 * var(--border)) / 1130,
    (100cqmin - 2 * var(--border)) / 730
  );
}

/* --x and --y are the middle of the deck, which reaches 30 units toward --out-x and --out-y. */
.bridge {
  --size: max(var(--least-size), 66 * var(--unit));
  --from-deck: calc(30 * var(--unit) + var(--gap) + var(--size) / 2);
  --right: calc(var(--x) * var(--unit) + var(--out-x) * var(--from-deck));
  --down: calc(var(--y) * var(--unit) + var(--out-y) * var(--from-deck));
  position: absolute;
  left: calc(50% + var(--right));
  top: calc(50% + var(--down));
  translate: -50% -50%;
  display: flex;
  align-items: center;
  justify-content: center;
  gap: 0;
  width: var(--size);
  height: var(--size);
  padding: 0;
  border: 2px solid var(--ink);
  border-radius: 50%;
  background: #fff;
  color: var(--ink);
  font-size: max(14px, 24 * var(--unit));
  font-weight: 700;
  box-shadow: 0 3px 0 var(--ink);
  cursor: pointer;
  opacity: 1;
  touch-action: manipulation;
  transition: background-color 0.2s, scale 0.15s;
}

/* A press on the bridge itself counts too. */
.bridge::before {
  content: "";
  position: absolute;
  inset: calc(-64 * var(--unit) - var(--gap) - 2px);
  border-radius: 50%;
}

.bridge:not([aria-disabled="true"]):hover { background: #ffe9a8; scale: 1.08; }
.bridge.up { background: #c9d6dc; }
.bridge.next { background: var(--ink); color: #fff; box-shadow: none; }
.bridge.losing { border-style: dashed; background: #f8d3cc; color: #8f1a12; }
.bridge[aria-disabled="true"] { cursor: default; }

.bridge.suggested { background: #ffc61a; animation: beckon 1.2s ease-out infinite; }

@keyframes beckon {
  from { box-shadow: 0 3px 0 var(--ink), 0 0 0 0 #fff; }
  to { box-shadow: 0 3px 0 var(--ink), 0 0 0 22px transparent; }
}

@media (prefers-reduced-motion: reduce) {
  .bridge.suggested { animation: none; }
}

/* A tall board shows the map turned a quarter. paint/screen.stet goes by --turned. */
@container (orientation: portrait) {
  canvas { --turned: yes; }

  .bridge {
    left: calc(50% - var(--down));
    top: calc(50% + var(--right));
  }
}

/* The buttons keep their colors, as the map does. A ring makes a hint more than a change of hue. */
@media (forced-colors: active) {
  .bridge { forced-color-adjust: none; }
  .bridge:focus-visible { outline: 3px solid var(--ink); }

  .bridge.suggested::after {
    content: "";
    position: absolute;
    inset: -8px;
    border: 3px solid #fff;
    border-radius: 50%;
    outline: 3px solid var(--ink);
  }
}
