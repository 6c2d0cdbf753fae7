.splash { fill: none; stroke: #fffdf6; stroke-linecap: round; }
.swirl { stroke-width: 3.5; }
.spray { stroke-width: 5; }

.pigment { fill: url(#bleed-wake); }
.astern .pigment { fill: url(#bleed-astern); }
.bubbles { fill: #fff; }

.castoff { opacity: 0; animation: sink 1.6s ease-in; }

@keyframes sink {
  from { opacity: 1; }
  to { rotate: 1turn; scale: .3; }
}
