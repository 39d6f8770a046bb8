.blind {
  display: grid;
  place-content: center;
  justify-items: center;
  gap: 0.6rem;
  align-self: stretch;
  padding: 2rem 1.25rem;
  border: 1px dashed var(--rule);
  border-radius: 14px;
  color: var(--muted-foreground);
  text-align: center;
}
.blind > :global(svg) { width: 2.2rem; height: 2.2rem; color: var(--brass) }
h2 { font-size: 1.35rem }
p { max-width: 26rem; font-size: 0.9rem }
