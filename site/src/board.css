.board {
  position: absolute;
  inset: 0;
  container-type: size;
  overflow: hidden;
  background: #9cc27a;
}

canvas {
  position: absolute;
  inset: 0;
  width: 100%;
  height: 100%;
}

/* --unit is the size on screen of one of the map's units, as paint/screen.stet works it out. */
.bridge {
  --unit: min(100cqmax / 1310, 100cqmin / 910);
  position: absolute;
  left: calc(50% + var(--x) * var(--unit));
  top: calc(50% + var(--y) * var(--unit));
  translate: -50% -50%;
  display: flex;
  align-items: center;
  justify-content: center;
  gap: 0;
  width: max(38px, 66 * var(--unit));
  height: max(38px, 66 * var(--unit));
  padding: 0;
  border: 2px solid var(--ink);
  border-radius: 50%;
  background: #fff;
  color: var(--ink);
  font-size: max(14px, 24 * var(--unit));
  font-weight: 700;
  box-shadow: 0 3px 0 var(--ink);
  cursor: pointer;
  opacity: 1;
  touch-action: manipulation;
  transition: background-color 0.2s, scale 0.15s;
}

/* A press on the bridge itself counts too. */
.bridge::before {
  content: "";
  position: absolute;
  inset: calc(-72 * var(--unit));
  border-radius: 50%;
}

.bridge:not([aria-disabled="true"]):hover { background: #ffe9a8; scale: 1.08; }
.bridge.up { background: #c9d6dc; }
.bridge.next { background: var(--ink); color: #fff; box-shadow: none; }
.bridge[aria-disabled="true"] { cursor: default; }

.bridge.suggested { background: #ffc61a; animation: beckon 1.2s ease-out infinite; }

@keyframes beckon {
  from { box-shadow: 0 3px 0 var(--ink), 0 0 0 0 #fff; }
  to { box-shadow: 0 3px 0 var(--ink), 0 0 0 22px transparent; }
}

@media (prefers-reduced-motion: reduce) {
  .bridge.suggested { animation: none; }
}

/* A tall board shows the map turned a quarter. paint/screen.stet goes by --turned. */
@container (orientation: portrait) {
  canvas { --turned: yes; }

  .bridge {
    left: calc(50% - var(--y) * var(--unit));
    top: calc(50% + var(--x) * var(--unit));
  }
}
