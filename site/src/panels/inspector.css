#inspector { display: grid; grid-template-columns: minmax(0, 1fr); gap: 0.6rem; }
header { display: flex; align-items: center; margin-block: -0.25rem; }
header .end { margin-left: auto; }

.fields { display: grid; grid-template-columns: repeat(4, minmax(0, 1fr)); gap: 0.5rem; }
.fields label { gap: 0.15rem; color: var(--muted-foreground); font-size: 0.75rem; font-weight: 400; }
.fields :is(input, select) { width: 100%; min-width: 0; padding-left: 0.5rem; color: var(--foreground); }
.fields input { padding-right: 0.25rem; }
.name, .half-row { grid-column: span 2; }
.clear { align-self: end; padding-inline: 0; }
.whole-row { grid-column: 1 / -1; }
