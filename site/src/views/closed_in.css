.closed-in { flex: none; margin: 0 0 0.5rem; }

.way-in { pointer-events: none; }
.way-in path { stroke: #c4161c; stroke-width: 3; vector-effect: non-scaling-stroke; }
.way-in circle { fill: #c4161c; stroke: #fffdf8; vector-effect: non-scaling-stroke; }

.way-in text {
  fill: #c4161c;
  stroke: #fffdf8;
  stroke-width: 5;
  stroke-linejoin: round;
  paint-order: stroke;
  font-size: 14px;
  font-weight: 600;
  text-anchor: middle;
}

@media (width < 44rem) {
  .way-in text { font-size: 18px; }
}
