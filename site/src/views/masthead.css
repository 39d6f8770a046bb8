header { display: flex; flex-wrap: wrap; align-items: center; gap: 0.6rem 1rem; padding-block: 0.9rem }
hgroup { margin-inline-end: auto }
h1 { font-size: 1.6rem; line-height: 1.15 }
hgroup p { margin: 0; font-size: 0.85rem; color: var(--muted-foreground) }
.tools { display: flex; align-items: center; gap: 0.15rem }

@media (width <= 54rem) {
  hgroup { width: 100% }
  .tools { flex: auto; min-width: 0; gap: 0 }
}

@media print { .tools, .segmented { display: none } }
