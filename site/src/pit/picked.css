.shoe-list { grid-template-columns: auto minmax(0, 1fr); gap: 0.75rem; align-items: center; width: min(100%, 24rem); }
