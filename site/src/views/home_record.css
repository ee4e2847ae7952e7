.record {
  display: grid;
  gap: 0.6rem;
  margin-top: 1.1rem;
  padding: 0;
  list-style: none;
  outline: none;
}

.record li { display: grid; grid-template-columns: 5.5rem minmax(0, 1fr) auto; align-items: start; margin: 0; }
.record :is(time, small) { color: var(--muted-foreground); }
.record small { display: block; }
.record .second { grid-column: 2; margin-top: 0.2rem; }

@media (width < 24rem) {
  .record li { grid-template-columns: 4.5rem minmax(0, 1fr) auto; }
}
