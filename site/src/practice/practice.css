.pitches { display: grid; grid-template-columns: repeat(6, minmax(0, 1fr)); gap: 0.5rem; }
.whose { overflow-wrap: anywhere; }
.side { grid-row: span 2; }
.room { grid-template-rows: auto 1fr; }

@media (max-width: 36rem), (max-width: 58rem) and (orientation: landscape) {
  .pitches { grid-template-columns: repeat(3, minmax(0, 1fr)); }
}
