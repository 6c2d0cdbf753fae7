path { stroke-width: 1.5; stroke-linecap: round; stroke-linejoin: round; }
.rock { fill: #7d7898a8; stroke: #59557a88; }
.green { fill: #4d9a5cb8; stroke: #2f704488; }
.sand { fill: #f3dba0; stroke: #cfa75c99; }
.lava { fill: #d9533bbb; }
.tower { fill: #fffdf6; stroke: #59557a; }
.trunk { fill: none; stroke: #86603a; stroke-width: 4; }
.birds { fill: none; stroke: var(--ink); }
.reflection { stroke: #2f705a33; stroke-width: 5; }
