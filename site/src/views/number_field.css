/* These look like Stet's own notices, and are in the same place. */
.refused-numbers {
  position: fixed;
  inset: auto 1rem 1rem;
  z-index: 10;
  display: grid;
  gap: 0.5rem;
  width: fit-content;
  max-width: 24rem;
  margin-inline: auto;
}

p {
  display: flex;
  gap: 1rem;
  align-items: center;
  margin: 0;
  padding: 0.75rem 1rem;
  border-radius: var(--radius);
  background: var(--foreground);
  color: var(--background);
}

button { flex: none; color: inherit }
