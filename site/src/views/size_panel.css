.length {
  display: grid;
  grid-template-columns: minmax(0, 1fr) 6.75rem;
  gap: 0.625rem;
  align-items: center;
}

.outline-size { margin: 0 }
