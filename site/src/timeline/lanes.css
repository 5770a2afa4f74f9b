.instrument { height: 5rem; }
.station { height: 2.25rem; }
.blackout { background: var(--blackout); }
.below-horizon { background: var(--below-horizon); }
