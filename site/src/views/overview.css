.overview { display: grid; grid-template-columns: minmax(0, 1fr); gap: 0.8rem; }
.controls { display: flex; flex-wrap: wrap; gap: 0.5rem 1rem; align-items: center; }
.counts { font-size: 0.8125rem; color: var(--muted-foreground); }

.gaps {
  display: flex;
  flex-wrap: wrap;
  gap: 0.5rem 1rem;
  align-items: center;
  justify-content: space-between;
  padding: 0.5rem 0.8rem;
  border-radius: 0.5rem;
  background: var(--paper);
}

.divergences { display: flex; flex-wrap: wrap; gap: 0.4rem 0.5rem; align-items: center; }
.divergences b { color: var(--median); }

.divergences [aria-pressed="true"] {
  outline: 1.5px solid var(--foreground);
  background: none;
  color: inherit;
}
