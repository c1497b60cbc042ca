.closed-in { flex: none; margin: 0 0 0.5rem; }

.gap { pointer-events: none; }
.gap path { stroke: #c4161c; stroke-width: 3; vector-effect: non-scaling-stroke; }
.gap circle { fill: #c4161c; stroke: #fffdf8; vector-effect: non-scaling-stroke; }

.gap text {
  fill: #c4161c;
  stroke: #fffdf8;
  stroke-width: 5;
  stroke-linejoin: round;
  paint-order: stroke;
  font-size: 14px;
  font-weight: 600;
  text-anchor: middle;
}

@media (width < 44rem) {
  .gap text { font-size: 18px; }
}
