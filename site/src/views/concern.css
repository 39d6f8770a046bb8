article {
  display: grid;
  gap: 0.4rem;
  padding: 0.75rem 0.8rem 0.4rem;
  border: 1px solid var(--rule);
  border-radius: var(--radius);
  background: var(--sheet);
}
article > p { font-size: 0.85rem; color: var(--muted-foreground); overflow-wrap: anywhere }
h3 { display: flex; align-items: center; gap: 0.4rem; margin: 0; font-size: 1.05rem }
h3 :global(svg) { flex: none }

.conflict { border-color: color-mix(in oklab, var(--alarm) 55%, var(--sheet)) }
.conflict h3 { color: var(--alarm) }
