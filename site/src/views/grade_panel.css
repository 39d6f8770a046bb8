form { display: grid; grid-template-columns: 1fr 6rem; align-items: end; gap: 0.3rem 0.5rem }
form > * { align-self: end; width: 100%; margin: 0 }
small { grid-column: 1 / -1; color: var(--alarm) }
p { font-size: 0.85rem }
