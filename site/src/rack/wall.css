#rack { outline: none; }
h2 { display: flex; align-items: baseline; justify-content: space-between; }
h2 small { color: var(--muted-foreground); font: 0.875rem var(--font-sans); }

.shoes { --background: var(--panel); --row-background: var(--panel); --thumbnail: 3.6rem; }
.shoes :global(td) { height: auto; padding-block: 0.5rem; }

.tag { display: grid; grid-template-columns: auto minmax(0, 1fr); gap: 0.3rem 0.75rem; align-items: center; }
.tag > :global(svg) { grid-row: span 2; }
.tag h3 { font-size: 1.1rem; white-space: pre-wrap; overflow-wrap: anywhere; }
.actions { display: flex; flex-wrap: wrap; gap: 0.35rem; }
.actions [aria-pressed="true"] { border-color: var(--ember); background: #382616; }
