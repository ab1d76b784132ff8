#rack { outline: none; }

.shoes { --background: var(--panel); --row-background: var(--panel); --thumbnail: 3.6rem; }
.shoes :global(:is(td, th)) { height: auto; min-width: 0; padding: 0.5rem 0.4rem; }
.shoes :global(th) { white-space: normal; }
.shoes :global(td:first-child) { width: 40%; }

.tag { display: grid; grid-template-columns: auto minmax(0, 1fr); gap: 0.3rem 0.75rem; align-items: center; }
.tag > :global(svg) { grid-row: span 2; }
.tag h3 { font-size: 1.1rem; white-space: pre-wrap; overflow-wrap: anywhere; }
.actions { display: flex; flex-wrap: wrap; gap: 0.35rem; }
.actions [aria-pressed="true"] { border-color: var(--ember); background: #382616; }

.figure { display: inline-flex; align-items: center; gap: 0.25rem; }
.figure :global(svg) { width: 0.85em; height: 0.85em; fill: currentColor; }
.overall { font: 700 1.25rem/1 var(--font-heading); }
.best { color: var(--ember); font-weight: 700; }
.waiting { color: var(--muted-foreground); }

/* This is where the table makes each row a card. Its figures go four to a line. */
@media (max-width: 48rem) {
  .shoes :global(tbody tr) { display: grid; grid-template-columns: repeat(4, minmax(0, 1fr)); gap: 0.4rem 0.25rem; }
  .shoes :global(td) { display: grid; grid-column: auto; grid-template-columns: auto; align-content: start; gap: 0; padding: 0; }
  .shoes :global(td::before) { width: auto; margin: 0; padding: 0; font-size: 0.7rem; }
  .shoes :global(tr::before), .shoes :global(tr::after) { content: none; }
  .shoes :global(td:first-child) { grid-column: 1 / -1; width: auto; }
}
