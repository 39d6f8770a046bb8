.choice { display: flex; flex-wrap: wrap; align-items: center; gap: 0.5rem 1rem; padding-top: 1rem; border-top: 1px solid var(--rule) }
.choice p { flex: 1 1 13rem; font-size: 0.9rem }
.choice :global(button) { width: 11rem }
