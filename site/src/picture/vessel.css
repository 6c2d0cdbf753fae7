.driftwood { fill: #c3a078; stroke: #7a5a3a; stroke-width: 1.2; stroke-linejoin: round; }

text { fill: var(--ink); font-size: clamp(16px, 13 * var(--pixel), 17.5px); font-style: italic; text-anchor: middle; }

/* The rival is too far off for these to be read. */
:global(.rival) text { display: none; }
