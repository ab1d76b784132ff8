.pit { display: block; border-radius: 14px; user-select: none; }
.aiming { cursor: crosshair; touch-action: none; }

.camera { transition: scale 600ms ease-in-out, translate 600ms ease-in-out; }

@media (prefers-reduced-motion: no-preference) {
  .camera.close { scale: 1.8; translate: -7px 0; transition-delay: 250ms; }
}

.guide { fill: none; stroke: var(--chalk); stroke-width: 0.1; stroke-dasharray: 0.5 0.5; }
.spread { fill: #ffffff26; }
.outline { stroke: var(--chalk); stroke-width: 0.6; opacity: 0.75; }
.middle { fill: var(--chalk); }
.knob { cursor: grab; }
.knob circle { fill: var(--chalk); stroke: #00000040; stroke-width: 0.1; }
.knob path { fill: none; stroke: #3a2a1a; stroke-width: 0.15; stroke-linecap: round; stroke-linejoin: round; }
