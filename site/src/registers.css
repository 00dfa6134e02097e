.register { display: grid; grid-template-columns: minmax(0, 1fr); align-content: start; gap: 0.9rem; min-height: 100%; padding: 0.9rem; background: var(--card) }
