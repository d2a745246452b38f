.pins {
  display: grid;
  grid-template-columns: 3.5rem minmax(0, 1fr) minmax(0, 1fr);
  gap: 0.625rem;
  align-items: last baseline;
}

label { gap: 0.125rem; font-weight: normal }
label span { font-size: 0.75rem; line-height: 1 }

.held { margin: 0 }
