.marks { display: inline-flex; flex-wrap: wrap; gap: 0.2rem; justify-content: inherit; }
.includes { font-size: 0.875rem; }
