/* Each sheet is a layer of its own, so the costly washes are painted once and not on every frame. */
.backdrop, #scene, .grain {
  position: absolute;
  inset: 0;
  width: 100%;
  height: 100%;
  will-change: transform;
}

.backdrop img { display: block; width: 100%; border-radius: 0; }
.grain { background: url(/paper.svg); pointer-events: none; }

/* One finger drags. Two zoom, or a zoom that began in a dialog could never be undone. */
#scene { touch-action: pinch-zoom; user-select: none; -webkit-user-select: none; }
.can-grab { cursor: grab; }
.holding { cursor: grabbing; }
