.rail {
  grid-area: shapes;
  padding: 0.5rem;
  overflow: auto;
  border-inline-end: 1px solid var(--border);
}

.starters { display: flex; flex-direction: column; gap: 0.25rem }

button { border-radius: var(--radius); color: var(--muted-foreground) }
button:hover { background: var(--muted); color: var(--foreground) }

.starters button {
  display: grid;
  flex: none;
  gap: 0.3rem;
  justify-items: center;
  width: 4.75rem;
  padding: 0.625rem 0 0.5rem;
  font-size: 0.75rem;
}

.picture {
  --shape-fill: var(--shape-border);
  width: 2.75rem;
  height: 2.5rem;
}

.own {
  display: grid;
  place-items: center;
  border: 1.5px dashed var(--guide);
  border-radius: var(--radius);
}

.earlier { padding-top: 0.25rem; border-top: 1px solid var(--border) }
h2 { margin: 0; color: var(--muted-foreground); font-size: 0.75rem; text-align: center }
ul { display: grid; grid-template-columns: repeat(2, 2.375rem); margin: 0; padding: 0; list-style: none }
li { margin: 0 }
li button { display: block; width: 100%; height: 2rem; padding: 0.25rem }

@media (max-width: 56rem) {
  .rail { padding: 0; border: 0 }
  .starters { flex-direction: row; gap: 0; padding: 0.125rem; overflow: auto }
  .starters button { flex: 1 0 auto; width: auto; padding: 0.375rem }
  .picture { width: 1.75rem; height: 1.5rem }
  .earlier { display: flex; gap: 0.375rem; align-items: center; padding: 0.125rem 0.5rem }
  ul { flex: 1; grid-template-columns: repeat(8, minmax(0, 3rem)) }
  li button { height: 2.5rem; padding: 0.3rem }
}
