.summary { display: flex; flex-wrap: wrap; align-items: center; gap: 0.5rem }
.summary > :global(.stone) { width: 5.5rem; filter: drop-shadow(0 3px 4px #4a240040) }
.summary > div { flex: 1 1 8rem; margin-inline-start: 0.4rem; overflow-wrap: anywhere }
.standing { font: 600 1.25rem var(--font-heading); color: var(--primary-text) }

.marks { display: grid; gap: 0.35rem; margin: 0; padding: 0.6rem 0.8rem; border: 1px solid var(--rule); border-radius: var(--radius); font-size: 0.88rem; list-style: none; overflow-wrap: anywhere }
.marks li { margin: 0 }
.marks ol { display: grid; gap: 0.2rem; margin: 0.35rem 0; padding: 0 0.6rem; border-inline-start: 2px solid var(--brass); list-style: none }
