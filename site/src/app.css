main { position: fixed; inset: 0; overflow: clip; color: var(--ink); background: var(--paper); }

.title { position: absolute; inset: 10% 1rem auto; text-align: center; pointer-events: none; }
h1 { font-size: clamp(1.5rem, 7vmin, 5rem); font-style: italic; font-weight: normal; line-height: 1.1; }
p { max-width: none; margin: .2em 0 0; color: inherit; text-wrap: balance; font-size: clamp(.8rem, 2.5vmin, 1.6rem); }

@media (max-aspect-ratio: 4/5) {
  .title { top: max(14%, 6.4rem); }
}
