@import "stet/look";

@palette { color: #5b4bdb }

/* Violet is the shape, amber is an edge that's too short, red is what can't be exported, and teal
   is for resizing. */
:root {
  --paper: light-dark(#f7f6f2, #15141c);
  --paper-dot: light-dark(#d6d3ca, #302e3d);
  --guide: light-dark(#86829a, #7f7b96);
  --shape-fill: light-dark(#fdfcff, #221f38);
  --shape-border: light-dark(#bdb3ff, #5547c0);
  --shape-line: light-dark(#4a3bc4, #b5abff);
  --squeeze: light-dark(#f09000, #ffb03a);
  --squeeze-text: light-dark(#935200, #ffc46b);
  --pin: light-dark(#0a8a84, #4fd6cc);
  --flaw: light-dark(#d6233c, #ff6b7d);
}

.studio {
  display: grid;
  grid-template:
    "top top top" auto
    "shapes stage panel" minmax(0, 1fr)
    / auto minmax(0, 1fr) auto;
  height: 100dvh;
}

.panel {
  grid-area: panel;
  width: 23rem;
  overflow-y: auto;
  border-inline-start: 1px solid var(--border);
  font-variant-numeric: tabular-nums;
}

.panel > section { gap: 0.625rem; padding: 0.875rem 1.125rem }
.panel > section + section { border-top: 1px solid var(--border) }
.panel h2 { font-size: 1rem }

@media (max-width: 56rem) {
  .studio {
    --stage-height: max(20rem, 54svh);
    grid-template: "top" auto "shapes" auto "stage" var(--stage-height) "panel" auto / minmax(0, 1fr);
    height: auto;
  }

  .panel { width: auto; border-inline-start: 0; border-top: 1px solid var(--border) }
}
