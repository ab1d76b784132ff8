.sand { --soil: #d2ae72; }
.clay { --soil: #66788a; }
.hardpan { --soil: #a8704a; }

.soil { fill: var(--soil); }
path, line { fill: none; stroke-linecap: round; stroke-linejoin: round; }
.scuffs { stroke: #0000000d; stroke-width: 0.45; }
.grains { stroke: #2a160033; stroke-width: 0.17; }
.grains.pale { stroke: #ffffff4d; stroke-width: 0.13; }
.slope { stroke: #00000030; stroke-width: 0.35; }
.foot { stroke: #00000018; stroke-width: 0.08; }
.in-count { fill: #ffffff14; stroke: #ffffff73; stroke-width: 0.1; stroke-dasharray: 0.4 0.4; }

.board-shadow { stroke: #00000030; stroke-width: 1; }
.board { fill: #5b3d24; stroke: #35210f; stroke-width: 0.15; }
.board.end { fill: #69472a; }
.bolt { fill: #251a10; }
.feet { fill: #f1dcbc; font-size: 1.1px; text-anchor: middle; text-rendering: geometricPrecision; }

.stake-shadow { stroke: #00000038; }
.stake circle { fill: #f57c14; stroke: #5e2800; stroke-width: 0.2; }
.stake .crown { fill: #ffd9a0; stroke: none; }
.timber circle { fill: #c58a4a; }
.timber .crown { fill: #dcae72; stroke: #94602c; stroke-width: 0.06; }
.guard circle { fill: #15151a; stroke: black; }
.guard .crown { fill: #4a4a55; }

.sign { display: block; flex: none; width: 3.4rem; height: auto; }
