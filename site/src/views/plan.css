.plan {
  background:
    radial-gradient(var(--border) 1px, transparent 1.2px) center / 18px 18px,
    var(--card);
}

.plan svg { position: absolute; inset: 0; width: 100%; height: 100%; }
.room-sketch { width: 28rem; max-width: 100%; margin-bottom: 0.5rem; overflow: visible; }
text { text-anchor: middle; dominant-baseline: central; }

/* A room's rulers fill the sheet's margins, so the heading and the caption need space of their own. */
.in-room svg { top: 0.5rem; height: calc(100% - 2.6rem); overflow: visible; }

@media (prefers-reduced-motion: no-preference) {
  .plan:not(.in-room) .floor { transition: transform 0.35s ease; }
}

.clearance {
  fill: color-mix(in oklab, var(--foreground) 6%, transparent);
  stroke: var(--muted-foreground);
  stroke-dasharray: 3 3;
  vector-effect: non-scaling-stroke;
}

.joint, .seat-number, .bare, .apart .piece { pointer-events: none; }
.joint { fill: #f6e3a8; stroke: #4a3a22; }
.bare { stroke: #f5b81f; stroke-width: 7; }
.stripes { stroke: #2d2620; stroke-dasharray: 7.4; }
.seat-number circle { fill: #fffdf8; opacity: 0.88; }
.seat-number text { fill: #2d2620; font-size: 14px; font-weight: 600; }
.ruler path { fill: none; stroke: var(--muted-foreground); }
.ruler text { fill: var(--foreground); stroke: var(--card); stroke-width: 6; paint-order: stroke; font-size: 13px; }
.piece { cursor: pointer; }
.in-room .piece { cursor: grab; }
.in-room .piece:active { cursor: grabbing; }
.in-room svg { touch-action: none; user-select: none; }
.piece:hover { filter: brightness(1.1); }
.proposed { opacity: 0.5; }
.overlapping, .clashing { opacity: 0.7; }
.overlapping :global(polygon), .clashing :global(polygon) { fill: #ff8a80; stroke: #c4161c; stroke-width: 1.5; }

.caption {
  position: absolute;
  inset: auto 0.75rem 0.6rem;
  margin: 0;
  font-size: 0.8rem;
  text-align: center;
  pointer-events: none;
}

@media (width < 44rem) {
  .ruler text { font-size: 17px; }
  .in-room svg { top: 1.3rem; height: calc(100% - 3.4rem); }
}
