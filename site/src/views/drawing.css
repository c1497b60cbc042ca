polygon {
  stroke: color-mix(in oklab, currentColor, black 38%);
  stroke-width: 0.8;
  vector-effect: non-scaling-stroke;
}

.leg { fill: #6b5d50; }
.frame { fill: color-mix(in oklab, currentColor, black 8%); }
.cushion { fill: color-mix(in oklab, currentColor, white 14%); }
.thumbnail { display: block; width: 100%; height: 100%; }
.sketch { display: block; flex: none; }
