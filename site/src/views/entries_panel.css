.entries { display: grid; grid-template-columns: minmax(0, 1fr); gap: 0.6rem; outline: none; }

header, .toolbar {
  display: flex;
  flex-wrap: wrap;
  gap: 0.5rem 1.5rem;
  align-items: center;
  justify-content: space-between;
}

.toolbar p { flex: 1 1 20rem; }
.link { font-weight: 600; }
small { font-size: 0.75rem; font-weight: 400; color: var(--muted-foreground); }
.swatch { margin-left: 0.4rem; }

/* At this width the table's rows become cards, whose lines need no labels. */
@media (width <= 48rem) {
  .entry-rows :global(tbody tr) {
    display: grid;
    grid-template-columns: minmax(0, 1fr) auto;
    gap: 0.1rem 0.5rem;
    padding-block: 0.6rem;
  }

  .entry-rows :global(td) { grid-column: 1; width: auto; margin: 0; padding: 0; white-space: normal; }
  .entry-rows :global(td::before) { display: none; }
  .entry-rows :global(td:nth-child(4)) { position: static; grid-area: 1 / 2 / 4; align-self: center; }
  .entry-rows :global(td button) { margin: 0; }
}
