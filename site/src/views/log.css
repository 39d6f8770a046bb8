.log { --background: var(--sheet); display: grid; grid-template-columns: minmax(0, 1fr); gap: 1rem; padding: 1rem; border: 1px solid var(--rule); border-radius: var(--radius); background: var(--sheet) }
.withdrawn { text-decoration: line-through; color: var(--muted-foreground) }
