.watched { display: contents; }

/* It's about as wide as a fingertip, since two taps never land on quite the same spot. */
.shield { position: fixed; z-index: 1; width: 2.5rem; height: 2.5rem; translate: -50% -50%; user-select: none; touch-action: none; }
