.unsaved { margin-block: 0.5rem; }
