main { position: fixed; inset: 0; overflow: clip; color: var(--ink); background: var(--paper); }
