.search { flex: 0 1 17rem; gap: 0.2rem; }

@media (width < 44rem) {
  .search { flex-grow: 1; }
}
