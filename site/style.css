@import "stet/look";

@palette { color: #1f6f80; gray: warm }

:root {
  --ink: #22303a;
  --paper: #fbf6e9;
  --rule: #e3d9bf;
  --radius: 10px;
  --font-heading: "Iowan Old Style", "Palatino Linotype", Georgia, "Liberation Serif", serif;
}

/* A wide window has a column of notes beside the map. */
.game {
  display: grid;
  grid-template:
    "masthead stage" auto
    "brief stage" auto
    "controls stage" auto
    "details stage" minmax(0, 1fr)
    / 22.5rem minmax(0, 1fr);
  height: 100dvh;
  background: var(--paper);
  color: var(--ink);
}

.game :is(h1, h2, h3, p, ul, ol) { margin: 0; }
.game :is(h1, h2) { font-family: var(--font-heading); }

.stage { grid-area: stage; position: relative; }

.masthead {
  grid-area: masthead;
  display: flex;
  align-items: center;
  padding: 0.55rem 0.5rem 0.55rem 1rem;
  background: var(--ink);
  color: var(--paper);
}

.masthead h1 { flex: 1; font-size: 1.25rem; white-space: nowrap; color: inherit; }
.masthead em { color: #ffc61a; }
.masthead button { color: inherit; }
.masthead button:hover { background: #3b4d59; }

/* A toast goes over the level's words, where it hides no button. */
.toasts { --toasts-inset: 3.5rem auto auto 0.75rem; }

dialog { background: var(--paper); color: var(--ink); }

.brief {
  grid-area: brief;
  display: grid;
  grid-template-columns: 1fr auto;
  align-items: baseline;
  gap: 0.25rem;
  padding: 0.85rem 1rem 0.6rem;
}

.brief h2 { font-size: 1.55rem; }
.brief p { grid-column: 1 / -1; line-height: 1.4; }

.controls {
  grid-area: controls;
  display: flex;
  align-items: center;
  flex-wrap: wrap;
  gap: 0 0.3rem;
  padding: 0.5rem 1rem;
  border-block: 1px solid var(--rule);
}

/* With each icon above its word, the score and four buttons fit on one line of a small phone. */
.controls button { flex-direction: column; gap: 0.1rem; padding: 0.25rem 0.5rem; font-size: 0.8125rem; line-height: 1; }
.controls [role="status"] { flex-basis: 100%; scroll-margin: 0.25rem; }
.controls :is(.hint, .link-notice) { margin-top: 0.5rem; padding: 0.4rem 0.6rem; border-radius: 8px; background: #ffe9a8; }
.controls .link-notice { background: #d5e7ec; }
.controls .restarted { margin-top: 0.2rem; font-size: 0.875rem; }
.score { flex: 1; display: grid; line-height: 1.15; white-space: nowrap; }

.details {
  grid-area: details;
  display: grid;
  align-content: start;
  gap: 0.75rem;
  padding: 0.75rem 1rem;
  overflow-y: auto;
}

/* In a short window the notes scroll past, while the map stays whole. */
@media (max-height: 36rem) {
  .game { height: auto; }
  .stage { position: sticky; top: 0; height: 100dvh; }
}

/* A narrow one has the map in the middle of the column. */
@media (max-width: 50rem) {
  .game {
    grid-template: "masthead" "brief" "stage" "controls" "details" / minmax(0, 1fr);
    height: auto;
  }

  .stage { position: relative; height: clamp(20rem, 100svh - 14rem, 144vw); }
  .brief { padding-block: 0.5rem; }
  .brief h2 { font-size: 1.25rem; }
  .brief p { font-size: 0.875rem; }

  /* Everything down to the buttons has to fit in the 14rem that the map leaves. */
  .masthead { padding-block: 0.125rem; }
  .controls { padding-block: 0.25rem; }
}

/* On the smallest phones the name gives way to its buttons, and the margins to the words. */
@media (max-width: 22.5rem) {
  .masthead { padding-inline: 0.625rem 0.125rem; }
  .masthead h1 { font-size: 1.0625rem; white-space: normal; }
  .brief, .controls { padding-inline: 0.625rem; }
}

/* The system has its own color for what's disabled, which is too faint if it's dimmed as well. */
@media (forced-colors: active) {
  .controls button:disabled { opacity: 1; }
}
