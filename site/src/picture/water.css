.body { fill: url(#near-water); }
.far .body { fill: url(#far-water); }
.pooled, .foam, .flecks { fill: none; stroke-linecap: round; stroke-linejoin: round; }
.pooled { stroke: #1c6fa530; stroke-width: 12; }
.foam { stroke: #fffdf6; stroke-width: 2.5; }
.far .foam { stroke-width: 4; stroke-opacity: .8; }
.flecks { stroke: #ffffff55; stroke-width: 2; }
