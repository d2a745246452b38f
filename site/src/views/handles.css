text {
  fill: var(--muted-foreground);
  font-size: 12px;
  font-weight: 600;
  font-variant-numeric: tabular-nums;
  text-anchor: middle;
  dominant-baseline: central;
  paint-order: stroke;
  stroke: var(--paper);
  stroke-width: 3;
  stroke-linejoin: round;
}

.backing { fill: var(--paper) }

.handle,
.radius-label { --ink: var(--shape-line); --lettering: var(--shape-line) }
.squeezed { --ink: var(--squeeze); --lettering: var(--squeeze-text) }

.handle rect,
.handle circle {
  fill: var(--shape-fill);
  stroke: var(--ink);
  stroke-width: 2;
  transition: scale 100ms;
}

.active rect,
.active circle { scale: 1.3 }

.selected rect,
.selected circle { fill: var(--ink) }

.selected text,
.squeezed text { fill: var(--lettering) }

.midpoint { --ink: var(--guide) }
.active .midpoint { --ink: var(--shape-line) }
.midpoint circle { stroke-width: 1 }
.midpoint path { stroke: var(--ink); stroke-width: 1.5; stroke-linecap: round }

.resize { transition: scale 100ms }
.active .resize { scale: 1.2 }
.plate { fill: var(--pin) }
.arrow { fill: none; stroke: var(--paper); stroke-width: 1.75; stroke-linecap: round; stroke-linejoin: round }

.trouble circle { fill: var(--flaw) }
.trouble path { stroke: var(--paper); stroke-width: 2; stroke-linecap: round }
