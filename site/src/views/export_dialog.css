/* It hangs from the top, so the tabs stay put when one format is longer than another. */
.export {
  --code-max-height: 14rem;
  width: min(44rem, 100vw - 1.5rem);
  max-width: none;
  margin-block-start: 6vh;
}

.contents { display: flex; gap: 1.25rem; align-items: center }

.picture {
  flex: none;
  width: min(10rem, 30%);
  height: 7rem;
  padding: 0.75rem;
  border-radius: var(--radius);
  background: var(--paper);
}

dl {
  display: grid;
  grid-template-columns: auto 1fr;
  gap: 0.25rem 1rem;
  align-items: baseline;
  margin: 0;
}

dt { color: var(--muted-foreground) }
dd { margin: 0 }

.choices > :global([role="tablist"]) { flex: 1 0 auto }
.decimals { display: flex; gap: 0.5rem; align-items: center; font-weight: normal }
.decimals select { width: auto }
