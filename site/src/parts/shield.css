.watched { display: contents; }

/* It's about as wide as a fingertip, since two taps never land on quite the same spot. */
.shield { position: fixed; z-index: 1; width: 2.5rem; height: 2.5rem; translate: -50% -50%; user-select: none; touch-action: none; }

/* A list opens upward or downward, and is a little wider than its select or its longest name. */
.opener { position: relative; flex: auto; min-width: 0; }
.curtain { position: absolute; z-index: 1; inset: -100vh auto -100vh -1.5rem; min-width: calc(100% + 3rem); user-select: none; }
.curtain > div { padding-inline: 2.5rem; white-space: nowrap; visibility: hidden; }

/* On a phone it may open anywhere. */
@media (max-width: 58rem), (pointer: coarse) {
  .curtain { position: fixed; inset: 0; min-width: 0; }
}
