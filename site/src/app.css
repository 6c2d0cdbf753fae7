main { position: fixed; inset: 0; overflow: clip; color: var(--ink); background: var(--paper); }

/* The scoreboard is at the top, and the title has whatever is left between that and the rival.
   The camera gives that room in pixels, so nothing here follows the browser's font size. */
.headroom {
  position: absolute;
  inset: 0 0 auto;
  display: flex;
  flex-direction: column-reverse;
  justify-content: flex-end;
  pointer-events: none;
}

.title {
  container-type: size;
  flex: 1;
  display: grid;
  align-content: center;
  margin: 0 8px;
  font-size: clamp(12.8px, 2.5vmin, 25.6px);
  text-align: center;
}

h1 { font-size: min(clamp(24px, 7vmin, 80px), 7.6cqw, 90cqh); font-style: italic; font-weight: normal; line-height: 1.1; white-space: nowrap; }
p { max-width: none; margin: .2em 0 0; color: inherit; text-wrap: balance; font-size: inherit; line-height: 1.2; }

.cramped p { display: none; }

.offer { align-self: center; height: 1.75em; min-height: 0; border: 1px solid var(--player); background: var(--paper); font-size: clamp(12.8px, 2.2vmin, 17.6px); pointer-events: auto; }
