path { stroke-linecap: round; stroke-linejoin: round; stroke-width: 1.2; }
.cirri, .stem, .limb, .smile, .blush, .ribs, .plates { fill: none; }

.barnacle { fill: #fbf1ee; stroke: #7c5578; }
.mouth { fill: #7c4470; }
.cirri { stroke: #a2558f; stroke-width: 1.5; }

.stem { stroke: #4b6d24; stroke-width: 2.4; }
.leaf { fill: #79a63cdd; stroke: #44691f; }
.bladder { fill: #dcd465; stroke: #6f7a22; }

.crab { fill: #e8603c; stroke: #96301b; }
.limb { stroke: #c4452a; stroke-width: 2.8; }
.smile { stroke: #7a2412; }
.eye { fill: #fffdf6; stroke: #96301b; stroke-width: .8; }
.pupil { fill: var(--ink); }

.scallop { fill: #fbc3b8; stroke: #ad3f5c; }
.blush { stroke: #e9648499; stroke-width: 7; }
.ribs { stroke: #ad3f5c99; }

.turtle { fill: #5f8f6c; stroke: #2c5545; }
.plates { stroke: #e6e6b4; }
.skin { fill: #bccb8c; stroke: #4b6d44; }
