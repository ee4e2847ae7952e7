.entry-form { display: grid; gap: 0.5rem; padding-top: 1rem; border-top: 1px solid var(--gridline); }
h3 { font-size: 1rem; }
.fields { display: grid; grid-template-columns: 4fr 3fr 3fr; gap: 0.5rem; align-items: end; }
.fields > * { min-width: 0; margin: 0; }
.fields button { grid-column: 2 / -1; justify-self: start; }
.fields .kind + * + * + button { grid-column: 1 / -1; }
