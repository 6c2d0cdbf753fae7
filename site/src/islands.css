.wishes { opacity: .4; transition: opacity .3s; }
.wishes.beside { opacity: 1; }

.wish { transition: scale .15s, opacity 1.2s, translate 1.2s, visibility 1.2s; }
.wish.granted { opacity: 0; translate: 0 -40px; visibility: hidden; }
.wish.aimed { scale: 1.2; }
.bubble { fill: #fffdf6dd; stroke: #26344a66; stroke-width: 1.2; }
.beside .eager .bubble { fill: #ffe28a; stroke: #8a4b06; stroke-width: 2.5; }
[data-taker] .bubble { fill: var(--taker); fill-opacity: .6; }
rect { fill: var(--taker, var(--ink)); }
text { fill: var(--paper); font-size: clamp(17px, 10 * var(--pixel), 23px); font-weight: bold; text-anchor: middle; }

.name { font-size: max(21px, 11 * var(--pixel)); font-style: italic; fill: var(--ink); stroke: var(--paper); stroke-width: .25em; stroke-linejoin: round; paint-order: stroke; }
.reach text { fill: var(--ink); font-size: 21px; font-weight: normal; }
.reach:is(.ours, .theirs) text { fill: #fff; font-weight: bold; }
.reach rect { fill: none; }
.reach.ours rect { fill: var(--player); }
.reach.theirs rect { fill: var(--rival); }
.reach.ours.theirs rect { fill: var(--ink); }

.settler { scale: .6; animation: settle .7s ease-out; }
.stain { fill: var(--team); opacity: .5; }

@keyframes settle {
  from { scale: 1.2; translate: 0 -80px; }
}
