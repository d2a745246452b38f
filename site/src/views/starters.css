.starters {
  grid-area: shapes;
  display: flex;
  flex-direction: column;
  gap: 0.25rem;
  padding: 0.5rem;
  overflow: auto;
  border-inline-end: 1px solid var(--border);
}

button {
  display: grid;
  flex: none;
  gap: 0.3rem;
  justify-items: center;
  width: 4.75rem;
  padding: 0.625rem 0 0.5rem;
  border-radius: var(--radius);
  color: var(--muted-foreground);
  font-size: 0.75rem;
}

button:hover { background: var(--muted); color: var(--foreground) }

.picture {
  --shape-fill: var(--shape-border);
  width: 2.75rem;
  height: 2.5rem;
}

.own {
  display: grid;
  place-items: center;
  border: 1.5px dashed var(--guide);
  border-radius: var(--radius);
}

@media (max-width: 56rem) {
  .starters { flex-direction: row; gap: 0; padding: 0.125rem; border: 0 }
  button { flex: 1 0 auto; width: auto; padding: 0.375rem }
  .picture { width: 1.75rem; height: 1.5rem }
}
