.ending {
  position: absolute;
  left: 50%;
  top: 50%;
  translate: -50% -50%;
  display: grid;
  justify-items: center;
  gap: 0.5rem;
  width: max-content;
  padding: 1.1rem 1.6rem 1.3rem;
  border: 2px solid var(--ink);
  border-radius: 18px;
  background: var(--paper);
  box-shadow: 0 6px 0 var(--ink);
  text-align: center;
  animation: arrive 0.45s cubic-bezier(0.3, 1.6, 0.5, 1);
}

.ending :global(.stars) { font-size: 2.6rem; }
.ending h2 { font-size: 1.7rem; }
.ending .row { justify-content: center; margin-top: 0.3rem; }

@keyframes arrive {
  from { scale: 0.6; opacity: 0; }
}

@media (max-width: 50rem) {
  .ending { width: 13.5rem; padding-inline: 0.6rem; }
  .ending h2 { font-size: 1.35rem; }
}

@media (prefers-reduced-motion: reduce) {
  .ending { animation: none; }
}
