.scorecard { --background: var(--panel); --row-background: var(--panel); }
.scorecard :global(td) { height: auto; padding-block: 0.35rem; }
.playing { color: var(--ember); font-weight: 600; }

@media (max-width: 36rem), (max-width: 58rem) and (orientation: landscape) {
  /* The table asks for a least width of its own, which would push the points out of view. */
  .scorecard :global(table) { min-width: 0 !important; }
  .scorecard :global(:is(td, th)) { min-width: 0; padding-inline: 0.25rem; font-size: 0.75rem; white-space: normal; }
  .scorecard :global(td:last-child) { white-space: nowrap; }
}
