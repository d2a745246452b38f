path {
  fill: var(--shape-fill);
  stroke: var(--shape-line);
  stroke-width: 1.5;
  stroke-linejoin: round;
  vector-effect: non-scaling-stroke;
}

.bordered { fill: var(--shape-border) }
.inner { stroke-width: 1 }

svg { display: block; width: 100%; height: 100%; overflow: visible }
