.home { width: min(32rem, 100%); max-width: 100%; background: var(--panel); }
.home > * + * { margin-top: 1.1rem; }
header { display: flex; align-items: start; justify-content: space-between; }
h2 { font-size: 1.7rem; }
.answer { font-family: var(--font-heading); font-size: 1.3rem; line-height: 1.25; }
.later { margin-top: 0.2rem; font-size: 0.875rem; }

.worth {
  display: grid;
  grid-template-columns: 1fr 1fr;
  gap: 1rem;
  padding-block: 0.75rem;
  border-block: 1px solid var(--gridline);
}

.worth :is(dt, dd) {
  margin: 0;
  font-size: 0.8125rem;
  font-weight: 400;
  color: var(--muted-foreground);
}

.worth b { font-size: 1.6rem; color: var(--series, var(--foreground)); }

.record { display: grid; gap: 0.6rem; padding: 0; list-style: none; outline: none; }
.record li { display: grid; grid-template-columns: 5.5rem minmax(0, 1fr) auto; align-items: start; margin: 0; }
.record :is(time, small) { color: var(--muted-foreground); }
.record small { display: block; }
.record .second { grid-column: 2; margin-top: 0.2rem; }

@media (width < 24rem) {
  .record li { grid-template-columns: 4.5rem minmax(0, 1fr) auto; }
}
