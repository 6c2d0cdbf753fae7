/* header_room in picture/frame.stet has the room that each layout here takes. It counts on these
   sizes, so none of them follows the browser's font size. */
header {
  display: grid;
  grid-template: "player voyage chart rival" / 1fr auto auto 1fr;
  gap: 4px 4.8px;
  padding: 8px 20px 0;
}

.standing { display: grid; margin: 0; color: var(--team); line-height: 1.2; white-space: nowrap; align-content: start; }
.voyage { grid-area: voyage; display: grid; align-content: start; margin: 0 4.8px; line-height: 1.2; text-align: center; white-space: nowrap; }
.standing.rival { grid-area: rival; text-align: right; }
strong { font-size: 21.6px; font-style: italic; font-weight: normal; }
b { margin-left: .2em; font-style: normal; font-weight: bold; }
small { color: var(--ink); font-variant-numeric: tabular-nums; }

.chart { grid-area: chart; justify-self: center; max-width: 100%; overflow: visible; }
.route { stroke: var(--ink); stroke-width: 1.5; stroke-dasharray: 1 5; stroke-linecap: round; }
.finish { fill: var(--ahead); stroke: var(--ink); stroke-linejoin: round; }
.isle { fill: #5ea36c; }
.sandbar { fill: var(--paper); stroke: #2f7044; }
[data-taker] { fill: var(--taker); }
.mount { fill: var(--paper); }
.mount + g { scale: .8; }
.marker { fill: var(--team); stroke: var(--paper); }
text { fill: var(--ink); font-size: 17px; font-weight: bold; text-anchor: end; }

.stacked { grid-template: "player voyage rival" "chart chart chart" / 1fr auto 1fr; }
.stacked, .short { padding-inline: 8px; }
.short { padding-top: 1.6px; row-gap: 0; }
.short p { line-height: 1.05; }
.short :is(strong, .voyage) { font-size: 13.6px; }
.short small { font-size: 11.2px; }

@media (width <= 480px) {
  strong, .voyage { font-size: 4.4vw; }
  small { font-size: 3.6vw; }
}
