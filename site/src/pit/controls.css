.slider { display: grid; grid-template-columns: 4rem minmax(0, 1fr) 5.4rem; gap: 0.5rem; align-items: center; }
.slider input { width: 100%; min-height: 1.75rem; }
.slider b { text-align: end; font-variant-numeric: tabular-nums; white-space: nowrap; }

.report { display: grid; grid-template-columns: 6.5rem minmax(0, 1fr); gap: 0.9rem; align-items: center; }
.report svg { width: 100%; border-radius: 10px; background: #35210f; }
.report h3 { font-size: 1.2rem; }
.report.ringer h3 { color: var(--good); }
.report p, .report small { color: var(--muted-foreground); font-size: 0.875rem; }
.report .gap { color: var(--foreground); }
.report > div { display: grid; gap: 0.2rem; }
