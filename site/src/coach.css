footer {
  position: absolute;
  inset: auto .75rem .75rem;
  display: grid;
  grid-template-columns: 10.5rem 1fr auto;
  align-items: center;
  gap: .4rem 1rem;
  max-width: 62rem;
  margin-inline: auto;
  padding: .45rem .6rem .45rem 1rem;
  border-radius: 14px 6px 16px 5px / 6px 14px 5px 16px;
  background: var(--paper);
  line-height: 1.2;
}

p { margin: 0; }
.forecast { display: grid; color: #1c5f96; font-variant-numeric: tabular-nums; white-space: nowrap; }
.forecast small { color: inherit; }
.advice { font-size: 1.05rem; font-style: italic; }

.complaint {
  fill: #8f1d1d;
  stroke: var(--paper);
  stroke-width: 5;
  stroke-linejoin: round;
  paint-order: stroke;
  font-size: clamp(15px, 15 * var(--pixel), 23px);
  font-style: italic;
  font-weight: bold;
  text-anchor: middle;
}

.lesson { fill: none; stroke: #c2432b; stroke-width: 2.5; stroke-linecap: round; stroke-linejoin: round; }
.trail { stroke-dasharray: 2 8; }

/* A tall phone has room for two full rows. */
@media (max-width: 700px) and (height >= 640px) and (aspect-ratio <= 3/5) {
  footer { grid-template-columns: 1fr auto; }
  .advice { grid-area: 1 / 1 / 2 / 3; min-height: 3.6em; align-content: center; }
}

@media (height < 640px), (max-width: 700px) and (aspect-ratio > 3/5) {
  footer { grid-template-columns: auto 1fr auto; bottom: .15rem; padding-block: .1rem; font-size: .8rem; }
  .advice, small { font-size: inherit; }
  button { min-height: 0; height: 1.5rem; }

  /* Three columns would squeeze the advice upward. Camera.fitting leaves room for two rows. */
  @media (max-width: 560px) {
    footer { grid-template-columns: 1fr auto; gap: 0 .3rem; inset-inline: .15rem; padding-inline: .3rem; font-size: .75rem; }
    .advice { grid-area: 1 / 1 / 2 / 3; }
    .forecast { display: block; }
    button { padding-inline: .3rem; }
  }
}
