.plan {
  background:
    radial-gradient(var(--border) 1px, transparent 1.2px) center / 18px 18px,
    var(--card);
}

.plan :global(svg) { position: absolute; inset: 0; width: 100%; height: 100%; }

/* A room's rulers fill the sheet's margins, so the heading and the caption need space of their own. */
.in-room :global(svg) { top: 0.5rem; height: calc(100% - 2.6rem); overflow: visible; }

@media (prefers-reduced-motion: no-preference) {
  .plan:not(.in-room) :global(.floor) { transition: transform 0.35s ease; }
}

.apart :global(.piece) { pointer-events: none; }
.in-room :global(.piece) { cursor: grab; }
.in-room :global(.piece):active { cursor: grabbing; }
.in-room :global(svg) { touch-action: none; user-select: none; }

.caption {
  position: absolute;
  inset: auto 0.75rem 0.6rem;
  margin: 0;
  font-size: 0.8rem;
  text-align: center;
  pointer-events: none;
}

@media (width < 44rem) {
  .in-room :global(svg) { top: 1.3rem; height: calc(100% - 3.4rem); }
}
