.track-row {
  display: grid;
  grid-template-columns: var(--heading-width) 1fr;
  border-top: 1px solid var(--border);
}

.heading {
  position: sticky;
  left: 0;
  z-index: 6;
  display: grid;
  align-content: center;
  padding-inline: 0.75rem 0.25rem;
  border-right: 1px solid var(--border);
  background: var(--card);
  font-size: 0.8125rem;
  line-height: 1.3;
}

.heading :global(strong) { color: var(--tone); font-weight: 600; }
.heading :global(small) { color: var(--muted-foreground); font-size: 0.6875rem; }
.track { position: relative; overflow: clip; }
.band { position: absolute; top: var(--band-top, 0); bottom: 0; }

.chart {
  position: absolute;
  bottom: 0;
  width: 100%;
  height: var(--chart-height, 100%);
  overflow: visible;
  transform: scaleY(-1);
  pointer-events: none;
}

.chart :global(*) { vector-effect: non-scaling-stroke; }
