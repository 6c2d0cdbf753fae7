.driftwood { fill: #c3a078; stroke: #7a5a3a; stroke-width: 1.2; stroke-linejoin: round; }

text { fill: var(--ink); font-size: 16px; font-style: italic; text-anchor: middle; }
