/* FooterLayout in picture/frame.stet has the room that each layout here takes. It counts on these
   sizes, so none of them follows the browser's font size. */

/* The button that fishes out keeps its cell while it's away, so it moves and covers nothing. */
footer {
  position: absolute;
  inset: auto 12px 12px;
  display: grid;
  grid-template: "forecast advice fish sheet" / 168px 1fr 100px auto;
  align-items: end;
  gap: 4.8px 9.6px;
  max-width: 992px;
  margin-inline: auto;
  padding: 7.2px 9.6px 7.2px 16px;
  border-radius: 14px 6px 16px 5px / 6px 14px 5px 16px;
  background: var(--paper);
  line-height: 1.2;
}

p { margin: 0; }
.forecast { grid-area: forecast; display: grid; color: #1c5f96; font-variant-numeric: tabular-nums; white-space: nowrap; }
.forecast small { color: inherit; }
.advice { grid-area: advice; align-self: center; font-size: 16.8px; font-style: italic; }
button { grid-area: sheet; height: 38.4px; min-height: 0; }
.fish { grid-area: fish; display: block; padding: 0; font-size: .9em; line-height: 1; white-space: normal; }
.fish span { white-space: nowrap; }

.complaint {
  fill: #8f1d1d;
  stroke: var(--paper);
  stroke-width: 5;
  stroke-linejoin: round;
  paint-order: stroke;
  font-size: clamp(15px, 15 * var(--pixel), 23px);
  font-style: italic;
  font-weight: bold;
  text-anchor: middle;
}

.lesson { fill: none; stroke: #c2432b; stroke-width: 2.5; stroke-linecap: round; stroke-linejoin: round; }
.trail { stroke-dasharray: 2 8; }

/* A tall phone has room for three rows. */
@media (max-width: 700px) and (height >= 640px) and (aspect-ratio <= 3/5) {
  footer { grid-template: "advice advice" "forecast forecast" "fish sheet" / 1fr auto; }
  .forecast { display: block; font-size: min(16px, 4.6vw); }
  .forecast small { font-size: .875em; }
  button { height: 36px; }
  .advice { min-height: 3.6em; align-content: center; }
}

/* Frame.is_short has the same rule. */
@media (height < 640px), (max-width: 700px) and (aspect-ratio > 3/5) {
  footer { grid-template: "forecast advice fish sheet" / auto 1fr 80px auto; bottom: 2.4px; padding-block: 1.6px; font-size: 12.8px; }
  .advice, small { font-size: inherit; }
  button { height: 30.4px; }

  /* Three columns would squeeze the advice upward. Frame.footer_height leaves room for two rows. */
  @media (max-width: 560px) {
    footer { grid-template: "advice advice advice" "forecast fish sheet" / 1fr 108px auto; gap: 0 4.8px; inset-inline: 2.4px; padding-inline: 4.8px; font-size: 12px; }
    .forecast { line-height: 1; }
    button { height: 24px; padding-inline: 4.8px; }
  }
}
