.flag {
  position: absolute;
  inset: 0.75rem 0.75rem auto;
  display: flex;
  gap: 0.75rem;
  align-items: center;
  width: fit-content;
  margin-inline: auto;
  padding: 0.5rem 0.75rem;
  border: 1px solid color-mix(in srgb, var(--flaw) 45%, transparent);
  border-radius: var(--radius);
  background: color-mix(in srgb, var(--flaw) 8%, var(--background));
  pointer-events: none;
}

p { margin: 0 }
strong { color: var(--flaw) }
button { flex: none; background: var(--background); pointer-events: auto }

@media (max-width: 56rem) {
  .flag { inset: 0.375rem 0.375rem auto; padding-block: 0.25rem; font-size: 0.75rem }
}
