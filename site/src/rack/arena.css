.arena { grid-template-columns: 22rem minmax(0, 1fr); gap: 1rem 2.5rem; }
.setup, .outcome { display: grid; grid-template-columns: minmax(0, 1fr); gap: 0.6rem; align-content: start; }
.outcome { align-content: center; width: min(100%, 34rem); margin-inline: auto; text-align: center; }

.contender { display: grid; grid-template-columns: auto minmax(0, 1fr); gap: 0.75rem; align-items: center; }
progress { width: 100%; }
.verdict { font: 1.35rem/1.3 var(--font-heading); text-wrap: balance; overflow-wrap: anywhere; }
.progress { font-variant-numeric: tabular-nums; }

.result { --background: var(--panel); --row-background: var(--panel); text-align: start; }
.result :global(table) { table-layout: fixed; }
.result :global(:is(td, th)) { height: auto; min-width: 0; padding: 0.35rem 0.25rem; white-space: normal; overflow-wrap: anywhere; }
.result :global(th:first-child) { width: 46%; }
.result :global(tbody tr:first-child) { font-size: 1.25rem; font-weight: 600; }
.ahead { color: var(--ember); font-weight: 700; }

@media (max-width: 48rem) {
  .arena { grid-template-columns: minmax(0, 1fr); }
}
