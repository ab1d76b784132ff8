.picture { position: relative; }

/* Only the controls take the pointer, so that a grip between them can still be reached. */
.tools { position: absolute; inset: 0.75rem 0.75rem auto; display: flex; align-items: center; gap: 0.4rem; pointer-events: none; }
.tools > * { pointer-events: auto; }
.tools .end { margin-inline-start: auto; }

.advice { color: var(--muted-foreground); text-align: center; }
.advice strong { color: var(--bad); }

.patterns { display: grid; grid-template-columns: repeat(6, minmax(0, 1fr)); gap: 0.5rem; }

@media (max-width: 36rem) {
  .patterns { grid-template-columns: repeat(3, minmax(0, 1fr)); }
  .advice { min-height: 2lh; }
}
