.panel { width: min(34rem, 100vw - 1.5rem); max-width: none; background: var(--sheet) }
header { display: flex; align-items: start; justify-content: space-between; gap: 1rem; margin: 0 }
h2 { margin: 0; font-size: 1.45rem; overflow-wrap: anywhere }
.body { display: grid; grid-template-columns: minmax(0, 1fr); gap: 1rem; margin-top: 0.75rem }
