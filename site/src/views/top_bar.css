.top-bar {
  grid-area: top;
  display: flex;
  gap: 0.25rem;
  align-items: center;
  padding: 0.5rem 0.875rem;
  border-bottom: 1px solid var(--border);
}

h1 {
  flex: 1;
  margin: 0 0.375rem;
  font-size: clamp(0.8rem, 3vw, 1.05rem);
  line-height: 1.15;
}

/* The buttons keep their size, so the logo goes, and in a wide font the title gives way too. */
@media (width < 22.5rem) {
  .top-bar { padding-inline: 0.5rem }
  img { display: none }
  h1 { min-width: 0; margin: 0; overflow-x: clip }
}
