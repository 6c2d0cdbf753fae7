header {
  display: grid;
  grid-template-columns: 1fr auto 1fr;
  gap: .25rem 1rem;
  padding: .5rem 1.25rem 0;
}

.standing { display: grid; margin: 0; color: var(--team); line-height: 1.2; white-space: nowrap; align-content: start; }
.standing.rival { text-align: right; }
strong { font-size: 1.35rem; font-style: italic; font-weight: normal; }
b { margin-left: .2em; font-style: normal; font-weight: bold; }
small { color: var(--ink); font-variant-numeric: tabular-nums; }

.chart { justify-self: center; max-width: 100%; }
.route { stroke: var(--ink); stroke-width: 1.5; stroke-dasharray: 1 5; stroke-linecap: round; }
.finish { fill: var(--ahead); stroke: var(--ink); stroke-linejoin: round; }
.isle { fill: #5ea36c; }
.sandbar { fill: var(--paper); stroke: #2f7044; }
.marker { fill: var(--team); stroke: var(--paper); }
text { fill: var(--ink); font-size: 17px; font-weight: bold; text-anchor: end; }

.stacked { grid-template-columns: 1fr 1fr; }
.stacked .chart { grid-area: 2 / 1 / 3 / -1; }

.stacked, .short { column-gap: .3rem; padding-inline: 8px; }
.short { padding-top: .1rem; row-gap: 0; }
.short .standing { line-height: 1.05; }
.short strong { font-size: .85rem; }
.short small { font-size: .7rem; }

@media (width <= 480px) {
  strong { font-size: 4.6vw; }
  small { font-size: 3.6vw; }
}
