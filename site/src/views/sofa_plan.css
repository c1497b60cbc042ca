text { text-anchor: middle; dominant-baseline: central; }

.clearance {
  fill: color-mix(in oklab, var(--foreground) 6%, transparent);
  stroke: var(--muted-foreground);
  stroke-dasharray: 3 3;
  vector-effect: non-scaling-stroke;
}

.joint, .seat-number, .bare { pointer-events: none; }
.joint { fill: #f6e3a8; stroke: #4a3a22; }
.bare { stroke: #f5b81f; stroke-width: 7; }
.stripes { stroke: #2d2620; stroke-dasharray: 7.4; }
.seat-number circle { fill: #fffdf8; opacity: 0.88; }
.seat-number text { fill: #2d2620; font-size: 14px; font-weight: 600; }
.ruler path { fill: none; stroke: var(--muted-foreground); }
.ruler text { fill: var(--foreground); stroke: var(--card); stroke-width: 6; paint-order: stroke; font-size: 13px; }
.piece { cursor: pointer; }
.piece:hover { filter: brightness(1.1); }
.proposed { opacity: 0.5; }
.overlapping, .clashing { opacity: 0.7; }
.overlapping :global(polygon), .clashing :global(polygon) { fill: #ff8a80; stroke: #c4161c; stroke-width: 1.5; }

@media (width < 44rem) {
  .ruler text { font-size: 17px; }
}
