.pumice { fill: url(#pumice); stroke: #6d6460; stroke-width: 1.3; stroke-opacity: .75; }
.pores { fill: #5f524c; opacity: .4; }

.dye { fill: var(--dye); fill-opacity: .3; stroke: var(--dye); stroke-opacity: .35; transition: fill .5s, stroke .5s; }
.still { --dye: #bdb4ac66; }
.rocking { --dye: var(--rocking); }
.ahead { --dye: var(--ahead); }
.astern { --dye: var(--astern); }

.halo { transition: scale 1.6s ease-out; }
.halo.still { fill: none; scale: .5; transition: none; }
.halo.rocking { fill: url(#bleed-rocking); }
.halo.ahead { fill: url(#bleed-ahead); }
.halo.astern { fill: url(#bleed-astern); }

.knob { fill: #d2a45e; stroke: #6b4626; }
.notches { fill: none; stroke: #6b4626; stroke-width: 4; stroke-dasharray: 2.6 3.68; }
.reed { fill: none; stroke: #99703c; stroke-width: 4; stroke-linecap: round; }
.pennant { fill: var(--team); fill-opacity: .8; stroke: var(--team); }
.bean { fill: #9a5634; stroke: #5a2f1d; stroke-width: 2; }
.shine { fill: none; stroke: #f6d9b8; stroke-width: 3; stroke-linecap: round; opacity: .8; }

.staff { fill: var(--paper); stroke: var(--ink); stroke-opacity: .6; }
.sunk { fill: var(--team); opacity: .85; }
.tick { stroke: var(--ink); }
.level { stroke: var(--team); stroke-width: 1.5; stroke-dasharray: 2 7; stroke-linecap: round; }
.tag { fill: var(--paper); stroke: var(--team); stroke-width: 1.5; }
text { fill: var(--team); font-size: clamp(19px, 13 * var(--pixel), 23px); font-weight: bold; text-anchor: middle; }
.caption { fill: var(--ink); font-size: 18px; font-style: italic; font-weight: normal; }

/* The rival is far off, so its figure is drawn larger. */
:global(.rival) .tag { r: max(28px, 20 * var(--pixel)); }
:global(.rival) .weight { font-size: max(36px, 28 * var(--pixel)); translate: 0 calc(.33em - 6px); }
:global(.rival) .caption { display: none; }
