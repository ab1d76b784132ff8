header { display: flex; justify-content: space-between; gap: 1rem; }
header div { display: grid; gap: 0.2rem; }

.overall { display: grid; flex: none; align-content: start; justify-items: end; min-width: 4.6rem; min-height: 3.4rem; }
.overall b { color: var(--ember); font: 700 2.2rem/1 var(--font-heading); }
.change { color: var(--good); font-weight: 600; }
.change.worse { color: var(--bad); }

.trials { display: grid; margin-inline: -0.5rem; }

.trial {
  display: grid;
  grid-template-columns: auto minmax(0, 1fr) auto;
  gap: 0.2rem 0.75rem;
  align-items: center;
  width: 100%;
  padding: 0.5rem;
  border-radius: 10px;
  text-align: start;
}

.trial:enabled:hover { background: #ffffff0f; }
.trial > :global(svg) { grid-row: span 2; }
.score { display: flex; align-items: baseline; gap: 0.5rem; font-variant-numeric: tabular-nums; }
.bar { grid-column: 2 / -1; align-self: start; }
