.finder { flex: auto; width: 13rem; min-width: 0; margin-inline-end: 0.4rem }
.finder :global(input) { width: 100% }
