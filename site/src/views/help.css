ul { display: grid; gap: 0.5rem; margin: 0; padding-inline-start: 1.1rem; font-size: 0.9rem }
li { margin: 0 }
li::marker { color: var(--brass) }

.tips { padding-inline: 0.4rem }
.tips h2 { margin-bottom: 0.4rem; font-size: 1.15rem }
.tips ul { gap: 0.25rem; font-size: 0.85rem; color: var(--muted-foreground) }
