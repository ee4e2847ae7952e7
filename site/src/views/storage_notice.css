.storage-notice { margin-block: 0.5rem; }
