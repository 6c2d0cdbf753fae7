header {
  display: grid;
  grid-template-columns: 1fr minmax(0, min(520px, 70vh)) 1fr;
  gap: .25rem 1rem;
  padding: .5rem 1.25rem;
}

.standing { display: grid; margin: 0; color: var(--team); line-height: 1.2; white-space: nowrap; align-content: start; }
.standing.rival { text-align: right; }
strong { font-size: 1.35rem; font-style: italic; font-weight: normal; }
b { margin-left: .2em; font-style: normal; font-weight: bold; }
small { color: var(--ink); font-variant-numeric: tabular-nums; }

.chart { width: 100%; }
.route { stroke: var(--ink); stroke-width: 1.5; stroke-dasharray: 1 5; stroke-linecap: round; }
.finish { fill: var(--ahead); stroke: var(--ink); stroke-linejoin: round; }
.isle { fill: #5ea36c; }
.marker { fill: var(--team); stroke: var(--paper); }
text { fill: var(--ink); font-size: 17px; font-weight: bold; text-anchor: end; }

@media (max-aspect-ratio: 4/5) {
  header { grid-template-columns: 1fr 1fr; padding-inline: .75rem; }
  .chart { grid-area: 2 / 1 / 3 / 3; max-height: min(4rem, 6.5vh); }
}

@media (height < 640px), (max-width: 700px) and (aspect-ratio > 3/5) {
  header { padding-block: .1rem; row-gap: 0; }
  .standing { line-height: 1.05; }
  strong { font-size: 1rem; }
  small { font-size: .7rem; }

  @media (max-aspect-ratio: 4/5) {
    .chart { max-height: 5.5vh; }
  }
}
