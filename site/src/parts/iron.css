polyline { fill: none; stroke-linecap: round; stroke-linejoin: round; }

.edge { stroke: #56616c; }
.face { stroke: var(--steel); }
.groove { stroke: #0000003d; stroke-width: 0.09; }
.nail { fill: #2b3138; }

.red .edge { stroke: #4a140d; }
.red .face { stroke: var(--rival); }
.red .nail { fill: #4a140d; }
.refused .face { stroke: var(--bad); }

.thumbnail { display: block; flex: none; width: var(--thumbnail, 2.75rem); height: auto; overflow: visible; }
