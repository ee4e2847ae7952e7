.filters { display: grid; gap: 0.9rem; padding: 1rem; }
header { display: flex; align-items: center; justify-content: space-between; }
h2 { font-size: 1.2rem; }
fieldset { display: block; min-width: 0; margin: 0; padding: 0; border: 0; }

legend {
  margin-bottom: 0.35rem;
  padding: 0;
  font-size: 0.8125rem;
  font-weight: 400;
  color: var(--muted-foreground);
}

.chips { display: flex; gap: 0.3rem; }
.chips button { flex: 1 1 auto; padding-inline: 0.4rem; border-bottom: 3px solid var(--tone); }

.chips button[aria-pressed="true"] {
  border-color: var(--tone);
  background: var(--tone);
  color: var(--on-tone);
}

.tally {
  display: grid;
  gap: 0.2rem;
  margin: 0;
  padding-top: 0.8rem;
  border-top: 1px solid var(--gridline);
  font-size: 0.8125rem;
}

.tally div { display: flex; justify-content: space-between; }
.tally dt, .tally dd { margin: 0; font: inherit; color: inherit; }
.tally .part { padding-left: 0.9rem; color: var(--muted-foreground); }
.tally .used { color: var(--index); font-weight: 600; }

.off-map { display: none; }

/* With no room beside the chart, the filters go above it, and buttons take the map's place. */
@media (width < 63rem) {
  .filters { gap: 0.35rem; padding: 0.6rem 0.8rem; }
  .on-map { display: none; }
  .off-map { display: block; }
  legend { position: absolute; clip-path: inset(50%); }
  .chips { display: grid; grid-template-columns: repeat(3, 1fr); gap: 0.35rem; }

  .tally {
    display: flex;
    flex-wrap: wrap;
    gap: 0 0.8rem;
    padding-top: 0.2rem;
    border: 0;
    font-size: 0.75rem;
  }

  .tally div { gap: 0.3rem; }
  .tally .part { padding: 0; }
  .tally dd { font-weight: 600; }
}
