.toolbar {
  display: flex;
  flex-wrap: wrap;
  gap: 0.5rem 1.5rem;
  align-items: center;
  margin-bottom: 0.6rem;
}

.toolbar p { flex: 1 1 20rem; }
small { display: block; font-size: 0.75rem; font-weight: 400; color: var(--muted-foreground); }
.link { font-weight: 600; }
.marked { justify-content: end; max-width: 11rem; margin-left: auto; }
.pages { margin-top: 0.6rem; }

/* At this width the table's rows become cards. Each is four lines: two for the home and two for
   its sales, with the other figures on their right. */
@media (width <= 48rem) {
  .pair-rows :global(tbody tr) {
    display: grid;
    grid-template-columns: auto auto;
    gap: 0.1rem 0.5rem;
    align-items: baseline;
    padding-block: 0.6rem;
  }

  .pair-rows :global(td) { width: auto; margin: 0; padding: 0; }
  .pair-rows :global(td:nth-child(1)) { grid-area: 1 / 1 / 2 / 3; }
  .pair-rows :global(td:nth-child(2)) { grid-area: 2 / 1; }
  .pair-rows :global(td:nth-child(3)) { grid-area: 3 / 1; }
  .pair-rows :global(td:nth-child(4)) { grid-area: 2 / 2; }
  .pair-rows :global(td:nth-child(5)) { grid-area: 3 / 2; }
  .pair-rows :global(td:nth-child(6)) { grid-area: 1 / 2; }
  .pair-rows :global(td:nth-child(n + 4)) { justify-self: end; text-align: end; }

  /* These are the table's own labels. */
  .pair-rows :global(td::before) {
    display: inline-block;
    float: none;
    width: auto;
    margin: 0 0.35rem 0 0;
    font-size: 0.75rem;
  }

  .pair-rows :global(td:nth-child(-n + 3)::before) { min-width: 3.6rem; }
  .sale small { display: inline; }
  .marked { justify-content: start; margin-left: 0; }
}
