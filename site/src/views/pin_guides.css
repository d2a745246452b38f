path,
rect {
  fill: none;
  stroke: var(--pin);
  stroke-linecap: round;
  vector-effect: non-scaling-stroke;
}

.shape-box { stroke-opacity: 0.3 }
.target { stroke-width: 1.5 }
.tie { stroke-width: 3; stroke-dasharray: 5 7 }
.elastic { stroke-width: 2; stroke-dasharray: 0 6 }
