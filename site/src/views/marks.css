.marks { display: inline-flex; flex-wrap: wrap; gap: 0.2rem; justify-content: inherit; }
.badge { white-space: normal; }
.includes { margin-top: 0.2rem; font-size: 0.875rem; }
