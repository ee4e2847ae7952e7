.entry-form { display: block; padding-top: 1rem; border-top: 1px solid var(--gridline); }
h3 { font-size: 1rem; }

.fields {
  display: grid;
  grid-template-columns: 4fr 3fr 3fr;
  gap: 0.5rem;
  align-items: end;
  margin-top: 0.5rem;
}

.fields > * { min-width: 0; margin: 0; }

@media (width < 24rem) {
  .fields { grid-template-columns: 1fr 1fr; }
  .kind { grid-column: 1 / -1; }
}
