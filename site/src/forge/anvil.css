.anvil {
  display: block;
  width: 100%;
  border-radius: 14px;
  background:
    radial-gradient(60% 55% at 50% 105%, #ff7a1a59, transparent),
    radial-gradient(90% 90% at 50% 30%, #353a40, #1b1d21);
  box-shadow: inset 0 0 0 1px #ffffff1a;
  touch-action: none;
  user-select: none;
}

.pulling, .pulling .grip { cursor: grabbing; }
.grid { stroke: #ffffff10; stroke-width: 0.02; }
.vise { fill: #14161a; stroke: #5a616a; stroke-width: 0.04; }
.bar { filter: drop-shadow(0.06px 0.14px 0.12px #000a); }

polyline { fill: none; stroke-linecap: round; stroke-linejoin: round; pointer-events: none; }
.before { stroke: #ffffff14; stroke-width: 0.6; }
.heat { stroke: #ff8a24; stroke-width: 0.5; filter: blur(0.14px) drop-shadow(0 0 0.3px #ff5a00); }

.grip { fill: var(--ember); stroke: #3d1d04; stroke-width: 0.05; cursor: grab; outline: none; transition: r 120ms; }
.grip:hover, .grip.held, .grip:focus-visible { r: 0.3px; fill: #ffe2a8; }
.grip:focus-visible { stroke: white; stroke-width: 0.09; }

.fault { fill: #ff3b2433; stroke: var(--bad); stroke-width: 0.07; }
.tip-line { stroke: var(--chalk); stroke-width: 0.035; stroke-dasharray: 0.14 0.12; opacity: 0.7; }

text { fill: var(--chalk); text-anchor: middle; font-size: 0.4px; text-rendering: geometricPrecision; }
.opening { font-weight: 600; }
.balance { opacity: 0.6; }
.balance circle { fill: none; stroke: var(--chalk); stroke-width: 0.035; }
.balance path { fill: var(--chalk); }
.balance text { font-size: 0.28px; }
