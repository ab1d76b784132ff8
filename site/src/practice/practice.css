.pitches { display: grid; grid-template-columns: repeat(6, minmax(0, 1fr)); gap: 0.5rem; }
.whose { overflow-wrap: anywhere; }
