main { position: fixed; inset: 0; overflow: clip; color: var(--ink); background: var(--paper); }

/* The scoreboard is at the top, and the title has whatever is left between that and the rival. */
.headroom {
  position: absolute;
  inset: 0 0 auto;
  display: flex;
  flex-direction: column-reverse;
  justify-content: flex-end;
  pointer-events: none;
}

.title {
  container-type: size;
  flex: 1;
  display: grid;
  align-content: center;
  margin: 0 .5rem;
  font-size: clamp(.8rem, 2.5vmin, 1.6rem);
  text-align: center;
}

h1 { font-size: min(clamp(1.5rem, 7vmin, 5rem), 7.6cqw, 90cqh); font-style: italic; font-weight: normal; line-height: 1.1; white-space: nowrap; }
p { max-width: none; margin: .2em 0 0; color: inherit; text-wrap: balance; font-size: inherit; line-height: 1.2; }

.cramped p { display: none; }

.offer { align-self: center; height: 1.75em; min-height: 0; border: 1px solid var(--player); background: var(--paper); font-size: clamp(.8rem, 2.2vmin, 1.1rem); pointer-events: auto; }
