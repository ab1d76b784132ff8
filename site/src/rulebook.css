.rules { display: grid; gap: 0.8rem; }
b { color: var(--ember); }

.examples { display: grid; grid-template-columns: repeat(3, minmax(0, 1fr)); gap: 1rem; }
figure { display: grid; justify-items: center; align-content: start; margin: 0; color: var(--bad); text-align: center; }
figure.counts { color: var(--good); }
figcaption { color: inherit; font-size: 0.85rem; }
svg { width: 100%; max-width: 6.5rem; }
circle { fill: var(--ember); }
polyline { stroke: currentColor; stroke-width: 0.12; stroke-dasharray: 0.3 0.2; }
