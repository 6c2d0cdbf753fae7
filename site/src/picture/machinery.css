path { stroke-linecap: round; stroke-linejoin: round; }

.crust { fill: none; stroke: #94608c; stroke-width: 7; opacity: .7; }
.teeth { fill: #fbf1ee; stroke: #7c5578; stroke-width: 1.1; }
.mouths { stroke: #7c4470; stroke-width: 3; }

.belt { fill: none; }
.strand { stroke: #44691f; stroke-width: 3.5; }
.fronds { stroke: #79a63c; stroke-width: 9; stroke-dasharray: 10 20; stroke-opacity: .85; }
.bladders { stroke: #ece47c; stroke-width: 6; stroke-dasharray: 0 30; }

.sinew { stroke: #c9587a; stroke-width: 5; }
.pearl { fill: #fff6f2; stroke: #ad3f5c; stroke-width: 2; }

.leg, .arm { fill: none; stroke: #c4452a; stroke-width: 2.8; }
.arm { stroke-width: 4; }
