.pigment { fill: #ffd66a77; }
.astern .pigment { fill: #8d5cc477; }
.bubbles { fill: #fff; }

.castoff { opacity: 0; animation: sink 1.6s ease-in; }

@keyframes sink {
  from { opacity: 1; }
  to { rotate: 1turn; scale: .3; }
}
