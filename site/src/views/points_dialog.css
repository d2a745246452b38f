textarea { max-height: 10rem }

.picture {
  --shape-fill: var(--shape-border);
  display: flex;
  align-items: center;
  justify-content: center;
  height: 10rem;
  padding: 1rem;
  border-radius: var(--radius);
  background: var(--paper);
}
