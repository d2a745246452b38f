.stage-bar {
  position: absolute;
  inset: auto 0.75rem 0.5rem 1rem;
  display: flex;
  gap: 0.75rem;
  align-items: center;
  pointer-events: none;
}

.hint {
  margin: 0 auto 0 0;
  background: var(--paper);
  box-shadow: 0 0 4px 4px var(--paper);
  color: var(--muted-foreground);
}

.hint strong { color: var(--pin); font-size: 1rem; font-variant-numeric: tabular-nums }

.tools {
  display: flex;
  padding: 0.125rem;
  border: 1px solid var(--border);
  border-radius: var(--radius);
  background: var(--background);
  pointer-events: auto;
}

@media (max-width: 56rem) {
  .hint { font-size: 0.75rem; line-height: 1.25 }
}
