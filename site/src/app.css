.app { max-width: 100rem; margin-inline: auto; padding: 0 1.25rem 2rem }

main { display: grid; grid-template-columns: 23rem minmax(0, 1fr); gap: 1.25rem; align-items: start }
.side { display: grid; gap: 1rem }
.alert { margin-bottom: 1rem }

.work > header { display: flex; flex-wrap: wrap; align-items: center; justify-content: space-between; gap: 0.5rem 1rem; margin-bottom: 0.8rem }
.work :global([role=tabpanel]) { margin: 0; padding: 0 }
.progress { display: flex; align-items: center; gap: 0.6rem; font-size: 0.85rem; font-weight: 400; color: var(--muted-foreground); white-space: nowrap }
progress { width: clamp(3rem, 12vw, 9rem) }
