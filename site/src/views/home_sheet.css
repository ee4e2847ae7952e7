.home { width: min(32rem, 100%); max-width: 100%; background: var(--panel); }
.home > * + * { margin-top: 1.1rem; }
header { display: flex; align-items: start; justify-content: space-between; }
h2 { font-size: 1.7rem; }
.answer { font-family: var(--font-heading); font-size: 1.3rem; line-height: 1.25; }
.later { margin-top: 0.2rem; font-size: 0.875rem; }

.worth {
  display: grid;
  grid-template-columns: 1fr 1fr;
  gap: 1rem;
  padding-block: 0.75rem;
  border-block: 1px solid var(--gridline);
}

.worth :is(dt, dd) {
  margin: 0;
  font-size: 0.8125rem;
  font-weight: 400;
  color: var(--muted-foreground);
}

.worth b { font-size: 1.6rem; color: var(--series, var(--foreground)); }
