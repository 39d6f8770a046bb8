.app { max-width: 100rem; margin-inline: auto; padding: 0 1.25rem 2rem }

main { display: grid; grid-template-columns: 23rem minmax(0, 1fr); gap: 1.25rem; align-items: start }
.side { display: grid; grid-template-columns: minmax(0, 1fr); gap: 1rem }
.alert { margin-bottom: 1rem }

.work > header { display: flex; flex-wrap: wrap; align-items: center; justify-content: space-between; gap: 0.5rem 1rem; margin-bottom: 0.8rem }
.work > header > :global(:first-child) { margin-inline-end: auto }
.work :global([role=tabpanel]) { margin: 0; padding: 0 }
.progress { display: flex; align-items: center; gap: 0.6rem; font-size: 0.85rem; font-weight: 400; color: var(--muted-foreground); white-space: nowrap }
progress { width: clamp(3rem, 12vw, 9rem) }

/* The bench stays in view beside a long board. */
@media screen and (width > 68rem) {
  .side { position: sticky; top: 0.75rem; max-height: calc(100dvh - 1.5rem); overflow-y: auto; scrollbar-width: thin }
}

@media (width <= 68rem) {
  .app { padding-inline: 0.75rem }
  main { grid-template-columns: minmax(0, 1fr) }
  .side { display: contents }
  .side > :global(*) { width: 100%; max-width: 34rem; margin-inline: auto }
  .side > :global(.tips) { order: 1 }
}

@media print {
  main { display: block }
  .side { display: none }
}
