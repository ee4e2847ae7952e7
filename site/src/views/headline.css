/* Its height mustn't follow its words, or the chart would move under a drag. */
.headline { display: grid; gap: 0.25rem; }

.scope {
  overflow: hidden;
  font-size: 0.8125rem;
  font-weight: 600;
  color: var(--muted-foreground);
  text-overflow: ellipsis;
  white-space: nowrap;
}

h2 { font-size: clamp(min(1.35rem, 6.3vw), 2.35vw, 2.1rem); line-height: 1.15; }
h2 span { color: var(--series); white-space: nowrap; }
.verdict, .headline::after { grid-area: 3 / 1; font-size: 1.0625rem; }
.headline::after { content: attr(data-longest); visibility: hidden; }

.figures {
  display: grid;
  grid-template-columns: repeat(4, 1fr);
  gap: 0.5rem 1rem;
  margin: 0;
  padding-block: 0.55rem;
  border-block: 1px solid var(--gridline);
}

.figures dt { font-size: 0.75rem; font-weight: 400; color: var(--muted-foreground); }
.figures dd { margin: 0; font-weight: 600; white-space: nowrap; }

@media (width < 44rem), (63rem <= width < 70rem) {
  h2 span { display: block; }
}

@media (width < 44rem) {
  .verdict, .headline::after { font-size: 1rem; }
  .figures { grid-template-columns: 1fr 1fr; }
}
