.wishes { opacity: .4; transition: opacity .3s; }
.wishes.beside { opacity: 1; }

.wish { transition: scale .15s, opacity 1.2s, translate 1.2s, visibility 1.2s; }
.wish.granted { opacity: 0; translate: 0 -40px; visibility: hidden; }
.wish.aimed { scale: 1.2; }
.bubble { fill: #fffdf6dd; stroke: #26344a66; stroke-width: 1.2; }
.beside .eager .bubble { fill: #ffe28a; stroke: #8a4b06; stroke-width: 2.5; }
rect { fill: var(--ink); }
text { fill: var(--paper); font-size: 17px; font-weight: bold; text-anchor: middle; }

.settler { scale: .6; animation: settle .7s ease-out; }
.stain { fill: var(--team); opacity: .5; }

@keyframes settle {
  from { scale: 1.2; translate: 0 -80px; }
}
