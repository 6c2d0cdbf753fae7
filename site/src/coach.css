/* The button that fishes out keeps its cell while it's away, so it moves and covers nothing. */
footer {
  position: absolute;
  inset: auto .75rem .75rem;
  display: grid;
  grid-template: "forecast advice fish sheet" / 10.5rem 1fr 6.25rem auto;
  align-items: end;
  gap: .3rem .6rem;
  max-width: 62rem;
  margin-inline: auto;
  padding: .45rem .6rem .45rem 1rem;
  border-radius: 14px 6px 16px 5px / 6px 14px 5px 16px;
  background: var(--paper);
  line-height: 1.2;
}

p { margin: 0; }
.forecast { grid-area: forecast; display: grid; color: #1c5f96; font-variant-numeric: tabular-nums; white-space: nowrap; }
.forecast small { color: inherit; }
.advice { grid-area: advice; align-self: center; font-size: 1.05rem; font-style: italic; }
button { grid-area: sheet; height: 2.4rem; }
.fish { grid-area: fish; display: block; padding: 0; font-size: .9em; line-height: 1; white-space: normal; }
.fish span { white-space: nowrap; }

.complaint {
  fill: #8f1d1d;
  stroke: var(--paper);
  stroke-width: 5;
  stroke-linejoin: round;
  paint-order: stroke;
  font-size: clamp(15px, 15 * var(--pixel), 23px);
  font-style: italic;
  font-weight: bold;
  text-anchor: middle;
}

.lesson { fill: none; stroke: #c2432b; stroke-width: 2.5; stroke-linecap: round; stroke-linejoin: round; }
.trail { stroke-dasharray: 2 8; }

/* A tall phone has room for three rows. */
@media (max-width: 700px) and (height >= 640px) and (aspect-ratio <= 3/5) {
  footer { grid-template: "advice advice" "forecast forecast" "fish sheet" / 1fr auto; }
  .forecast { display: block; font-size: min(1rem, 4.6vw); }
  .forecast small { font-size: .875em; }
  button { height: 2.25rem; }
  .advice { min-height: 3.6em; align-content: center; }
}

@media (height < 640px), (max-width: 700px) and (aspect-ratio > 3/5) {
  footer { grid-template: "forecast advice fish sheet" / auto 1fr 5rem auto; bottom: .15rem; padding-block: .1rem; font-size: .8rem; }
  .advice, small { font-size: inherit; }
  button { min-height: 0; height: 1.9rem; }

  /* Three columns would squeeze the advice upward. Camera.fitting leaves room for two rows. */
  @media (max-width: 560px) {
    footer { grid-template: "advice advice advice" "forecast fish sheet" / 1fr 6.75rem auto; gap: 0 .3rem; inset-inline: .15rem; padding-inline: .3rem; font-size: .75rem; }
    .forecast { line-height: 1; }
    button { height: 1.5rem; padding-inline: .3rem; }
  }
}
