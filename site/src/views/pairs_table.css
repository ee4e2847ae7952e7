.toolbar {
  display: flex;
  flex-wrap: wrap;
  gap: 0.5rem 1.5rem;
  align-items: center;
  margin-bottom: 0.6rem;
}

.toolbar p { flex: 1 1 20rem; }
small { display: block; font-size: 0.75rem; font-weight: 400; color: var(--muted-foreground); }
.link { font-weight: 600; }
.pages { margin-top: 0.6rem; }

@media (width < 40rem) {
  .sale small { display: inline; }
}
