path,
circle {
  fill: none;
  stroke-linecap: round;
  vector-effect: non-scaling-stroke;
}

.edge { stroke: var(--guide); stroke-dasharray: 2 4 }
.edge.crowded { stroke: var(--squeeze); stroke-width: 4; stroke-dasharray: none }
.edge.hovered { stroke-width: 6; stroke-dasharray: none; stroke-opacity: 0.7 }
.edge.crowded.hovered { stroke-opacity: 1 }

.compass { stroke: var(--shape-line); stroke-opacity: 0.35; fill: var(--shape-line); fill-opacity: 0.05 }
.chosen { stroke: var(--shape-line); stroke-width: 3.5 }
.asked { stroke: var(--squeeze-text); stroke-width: 1.5; stroke-dasharray: 5 5 }

.intact { stroke: var(--flaw); stroke-width: 1.25; stroke-opacity: 0.6; stroke-dasharray: 5 5 }
.broken { stroke: var(--flaw); stroke-width: 2 }
