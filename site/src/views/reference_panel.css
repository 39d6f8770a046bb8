.forecast { margin: 0; padding: 0.7rem 0.9rem 0.7rem 1.9rem; border-radius: var(--radius); background: var(--paper); font-size: 0.9rem }
