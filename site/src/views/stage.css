.stage {
  grid-area: stage;
  position: relative;
  background: var(--paper);
}

#stage {
  position: absolute;
  inset: 0;
  width: 100%;
  height: 100%;
  touch-action: none;
  user-select: none;
  outline-offset: -2px;
}

.on-grip { cursor: grab }
.dragging { cursor: grabbing }

.dot { fill: var(--paper-dot) }
