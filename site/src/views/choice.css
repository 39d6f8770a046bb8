.choice { display: flex; align-items: center; gap: 0.5rem; width: 100%; white-space: normal }
.choice :global(.stone) { flex: none; width: 1.7rem; height: auto }
b { flex: none; max-width: min(40vw, 18rem); overflow-wrap: anywhere }
small { margin-inline-start: auto; text-align: end; color: var(--muted-foreground) }
