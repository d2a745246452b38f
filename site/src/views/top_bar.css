.top-bar {
  grid-area: top;
  display: flex;
  gap: 0.25rem;
  align-items: center;
  padding: 0.5rem 0.875rem;
  border-bottom: 1px solid var(--border);
}

h1 {
  flex: 1;
  margin: 0 0.375rem;
  font-size: clamp(0.8rem, 3vw, 1.05rem);
  line-height: 1.15;
}
