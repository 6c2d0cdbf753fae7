.splash { fill: none; stroke: #fffdf6; stroke-linecap: round; }
.swirl { stroke-width: 3.5; }
.spray { stroke-width: 5; }

.pigment { fill: url(#bleed-wake); }
.astern .pigment { fill: url(#bleed-astern); }
.bubbles { fill: #fff; }
