.scattered { stroke: #2a1608; stroke-width: 0.3; stroke-opacity: 0.3; animation: appear 200ms backwards; }
.scattered.ringer { stroke: #0c7a22; stroke-opacity: 0.4; }

@keyframes appear {
  from { opacity: 0; }
}
