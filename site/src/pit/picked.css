.pick-field { display: flex; gap: 0.75rem; align-items: center; width: min(100%, 24rem); }
