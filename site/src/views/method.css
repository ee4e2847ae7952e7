ol {
  display: grid;
  grid-template-columns: repeat(auto-fit, minmax(11rem, 1fr));
  gap: 1rem 2rem;
  margin: 0.8rem 0 0;
  padding: 0;
  list-style: none;
  counter-reset: step;
}

li { margin: 0; color: var(--muted-foreground); counter-increment: step; }
h3 { margin-bottom: 0.2rem; font-size: 1rem; color: var(--foreground); }
h3::before { content: counter(step) ". "; color: var(--index); }
