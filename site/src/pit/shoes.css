.shadow { stroke: #00000045; stroke-width: 0.62; }
.track { fill: none; stroke: #00000014; stroke-width: 4.5; stroke-linecap: round; stroke-linejoin: round; }
.spark { stroke: #fff6c9; stroke-width: 0.13; stroke-linecap: round; }

.tip-line { stroke: #b3200f; stroke-width: 0.12; stroke-dasharray: 0.3 0.2; }
.tip-line.clears { stroke: #0b5c1a; }

.dust {
  fill: #fff6e0;
  opacity: 0;
  transform-box: fill-box;
  transform-origin: center;
  animation: puff 600ms ease-out;
}

@keyframes puff {
  from { opacity: 0.55; scale: 0.4; }
}
