.stage { position: relative; }
.stage, #next-move { scroll-margin: 0.5rem; }

/* The call takes as much room as the sliders, so that the button stays under the pointer. */
.turn { display: grid; gap: 0.4rem; align-content: center; min-height: 9.25rem; }
.call { font: 1.35rem/1.3 var(--font-heading); text-align: center; text-wrap: balance; }

/* An empty list of reports stays on the page, so that a screen reader hears the first one. */
.reports.idle { position: absolute; padding: 0; border: 0; }
button[aria-disabled="true"] { opacity: 0.55; cursor: default; }

.scoreboard { grid-template-columns: 1fr 1fr; gap: 1rem; padding-block: 0.6rem; --thumbnail: 3.2rem; }
.pitcher { display: grid; grid-template-columns: auto minmax(0, 1fr); column-gap: 0.6rem; align-items: center; }
.pitcher > :global(svg) { grid-row: span 2; }
.pitcher span { color: var(--muted-foreground); font-size: 0.875rem; }
.pitcher b { font: 700 2rem/1 var(--font-heading); }

.banner {
  position: absolute;
  inset: 4% auto auto 4%;
  padding: 0.8em 1.3em;
  border: 2px solid var(--rival);
  border-radius: 14px;
  background: #15110ee6;
  font-size: clamp(0.75rem, 2vw, 1rem);
}

.banner.won { border-color: var(--good); }
.banner h2 { font-size: 1.8em; }
