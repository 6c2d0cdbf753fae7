#controls, circle { outline: none; }
circle { fill: none; pointer-events: none; }
circle:focus-visible { fill: #ffffff44; stroke: var(--ink); stroke-width: 4; }
