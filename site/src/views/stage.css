.stage {
  grid-area: stage;
  position: relative;
  background: var(--paper);
}

#stage {
  position: absolute;
  inset: 0;
  width: 100%;
  height: 100%;
}

.dot { fill: var(--paper-dot) }
