.short-edge {
  padding: 0.75rem;
  border: 1px solid color-mix(in srgb, var(--squeeze) 40%, transparent);
  border-radius: var(--radius);
}

p { margin: 0 }
.summary { font-weight: 600 }

.bars {
  display: grid;
  grid-template-columns: auto minmax(0, 1fr);
  gap: 0.25rem 0.625rem;
  align-items: center;
  margin-block: 0.625rem;
  color: var(--muted-foreground);
  font-size: 0.75rem;
}

.bar {
  display: flex;
  height: 1.25rem;
  overflow: hidden;
  border-radius: 4px;
  background: repeating-linear-gradient(135deg, var(--border) 0 1px, transparent 1px 6px);
}

.bar span {
  display: grid;
  place-items: center;
  background: #f7a325;
  color: #3d2400;
  font-weight: 600;
}

.bar span + span { background: #ffd894 }
