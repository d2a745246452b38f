p { margin: 0; color: var(--flaw); font-size: 0.8125rem }
