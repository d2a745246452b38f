.stage {
  grid-area: stage;
  position: relative;
  background: var(--paper);
}

#stage {
  position: absolute;
  inset: 0;
  width: 100%;
  height: 100%;
  touch-action: none;
  user-select: none;
  outline-offset: -2px;
}

.on-grip { cursor: grab }
.dragging { cursor: grabbing }
.resizing { cursor: nwse-resize }

.dot { fill: var(--paper-dot) }

/* On a phone the drawing stays in sight while the controls scroll under it. */
@media (max-width: 56rem) and (min-height: 36rem) {
  .stage { position: sticky; top: 0; z-index: 5; box-shadow: 0 1px var(--border) }

  /* So what's scrolled into view has to stop short of it. */
  .stage ~ :global(.panel *) { scroll-margin-top: var(--stage-height) }
}
