.preview { opacity: .75; }
.faint { opacity: .35; }
.portrait circle { fill: var(--paper); stroke: var(--ink); }
.dependent { fill: none; stroke: #c2432b; stroke-width: 2.5; stroke-dasharray: 7 5; }
.culprit :global(:is(path, circle)) { stroke: #c81e1e !important; stroke-width: 11 !important; }

.span { stroke: #44691f; stroke-width: 2; stroke-dasharray: 1 5; stroke-linecap: round; }
.opening circle { fill: #fffdf6cc; stroke: var(--ink); stroke-opacity: .55; }
.opening.moving circle { fill: #ffd75e; stroke: #8a4b06; stroke-opacity: 1; stroke-width: 2.5; }
.opening path { stroke: #9b1c1c; stroke-width: 3.5; stroke-linecap: round; }
.opening text { fill: #9b1c1c; stroke: var(--paper); stroke-width: 5; paint-order: stroke; }
text { font-size: 19px; font-style: italic; text-anchor: middle; stroke-linejoin: round; }

.eddy ellipse { fill: #16386e77; stroke: #fffdf6; stroke-width: 2; stroke-dasharray: 6 7; }
.eddy.aimed ellipse { fill: #16386e; stroke-dasharray: none; }
.eddy path { fill: none; stroke: #fffdf6; stroke-width: 2; stroke-linecap: round; }
.eddy text { fill: #fffdf6; }
