.choice { display: flex; align-items: center; gap: 0.5rem; width: 100% }
.choice :global(.stone) { flex: none; width: 1.7rem; height: auto }
small { margin-inline-start: auto; color: var(--muted-foreground) }
