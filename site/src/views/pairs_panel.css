.pairs { display: grid; grid-template-columns: minmax(0, 1fr); gap: 0.5rem; }

h2 small {
  font-family: var(--font-sans);
  font-size: 0.8125rem;
  font-weight: 400;
  color: var(--muted-foreground);
  white-space: nowrap;
}

b {
  margin-left: 0.1rem;
  padding: 0.05rem 0.4rem;
  border-radius: 1rem;
  background: var(--paper);
  font-size: 0.75rem;
}

@media (width < 44rem) {
  .pairs :global([role="tablist"]) { flex-wrap: wrap; gap: 0 0.75rem; }
}
