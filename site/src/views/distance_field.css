.distance {
  display: grid;
  grid-template-columns: 3.5rem minmax(0, 1fr) 6.75rem;
  gap: 0.625rem;
  align-items: center;
}
