.evidence { margin: 0; padding: 0; list-style: none }

li { display: flex; align-items: center; gap: 0.4rem; margin: 0; padding-block: 0.4rem; border-top: 1px solid var(--rule) }
li > div { flex: 1; min-width: 0; line-height: 1.25 }
li > button { flex: none }
.says { font-size: 0.85rem; overflow-wrap: anywhere }
small { font-size: 0.72rem; color: var(--muted-foreground) }

.pair { display: flex; flex: none }
.pair :global(.stone) { width: 1.5rem }
.pair :global(.stone + .stone) { margin-inline-start: -0.35rem }
