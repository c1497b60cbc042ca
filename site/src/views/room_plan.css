rect, path { vector-effect: non-scaling-stroke; }
path { fill: none; stroke: var(--muted-foreground); }

text {
  fill: var(--foreground);
  stroke: var(--card);
  stroke-width: 3;
  stroke-linejoin: round;
  paint-order: stroke;
  font-size: 13px;
  font-weight: 600;
  text-anchor: middle;
  dominant-baseline: central;
}

.room-sketch { width: 28rem; max-width: 100%; margin-bottom: 0.5rem; overflow: visible; }
.walls { fill: color-mix(in oklab, #c9a66b 14%, transparent); }
.barriers { pointer-events: none; }
.wall { stroke-width: 3; stroke-linecap: square; }
.wall.met { stroke: var(--destructive); stroke-width: 4; }

.obstacle { color: light-dark(#4b6478, #9db8cd); }
.obstacle.met { color: var(--destructive); }
.obstacle rect { fill: currentColor; fill-opacity: 0.3; stroke: currentColor; }
.obstacle.met rect { stroke-width: 2; }
.door rect { fill-opacity: 0.12; stroke-dasharray: 5 3; }

.guide { stroke: var(--primary-text); stroke-dasharray: 1 4; }
.wall-gap path { stroke: var(--primary-text); }
.wall-gap text { fill: var(--primary-text); font-weight: 400; }
.wall-length text { stroke-width: 10; }

@media (width < 44rem) {
  text { font-size: 17px; }
}
