.position, .lengths {
  display: grid;
  grid-template-columns: 3.5rem minmax(0, 1fr) minmax(0, 1fr);
  gap: 0.625rem;
  align-items: center;
}

.lengths dt, .lengths dd { margin: 0; color: inherit; font: inherit }

.verdict {
  padding: 0.4rem 0.7rem;
  border-radius: var(--radius);
  background: var(--muted);
  color: var(--muted-foreground);
}

.squeezed {
  background: color-mix(in srgb, var(--squeeze) 14%, transparent);
  color: var(--squeeze-text);
  font-weight: 500;
}

.actions { --gap: 0.375rem }
.actions button { flex: auto }
