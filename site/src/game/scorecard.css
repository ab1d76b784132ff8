.scorecard { --background: var(--panel); --row-background: var(--panel); }
.scorecard :global(td) { height: auto; padding-block: 0.35rem; }
.playing { color: var(--ember); font-weight: 600; }
