.radio { height: 3rem; --chart-height: 2.5rem; }
.possible { fill: var(--unused); }
.sent { fill: var(--tone); }
.beams { height: 1.5rem; background: var(--background); }
.beam { fill: var(--in-flight); fill-opacity: 0.3; }
