svg { width: 100%; height: 100%; max-height: 11rem; }

.star { fill: white; opacity: 0.4; }
.shadow { fill: var(--blackout); }
.orbit { fill: none; stroke: white; stroke-opacity: 0.25; stroke-dasharray: 2 4; }
.terrain { fill: #3a140d; opacity: 0.28; }
.ice { fill: white; opacity: 0.75; }
.globe { stroke: #5fb0ff40; stroke-width: 4; paint-order: stroke; }
.land { fill: #63b883; opacity: 0.85; }

.dish { fill: var(--stored); }
.dish text { font-size: 9px; text-anchor: middle; dominant-baseline: central; }
.dish.listening { fill: white; font-weight: 700; }
.dish.listening circle { stroke: #ffffff55; stroke-width: 6; }

.wave { fill: none; stroke: var(--tone); stroke-width: 2.25; stroke-linecap: round; }
.orbiter { fill: #eef1f8; }
.wings { fill: #6f8fd8; }
