.limit { stroke: var(--tone); stroke-opacity: 0.3; stroke-dasharray: 1 4; }
.layer { fill: var(--tone); fill-opacity: 0.36; stroke: var(--tone); stroke-opacity: 0.55; }
.layer.odd { fill-opacity: 0.18; }
.layer.selected { fill-opacity: 0.85; stroke: white; stroke-opacity: 1; }
.what-if { fill: none; stroke: white; stroke-opacity: 0.75; stroke-dasharray: 4 3; }

.overflow, .threat { --band-top: calc(100% - var(--chart-height) - 2px); min-width: 2px; }
.overflow { border-top: 3px solid var(--lost); background: var(--overflow); }
.threat { border: 1.5px dashed var(--lost); background: #ff5d7330; }

.loss {
  position: absolute;
  top: calc(100% - var(--chart-height) + 1px);
  left: min(var(--left) + 3px, 100% - var(--room));
  z-index: 2;
  padding-inline: 0.3rem;
  border-radius: 3px;
  background: var(--lost);
  color: var(--background);
  font-size: 0.6875rem;
  font-weight: 700;
  white-space: nowrap;
  pointer-events: none;
}

.arrival {
  position: absolute;
  bottom: 2px;
  z-index: 1;
  width: 8px;
  height: 8px;
  margin-left: -4px;
  rotate: 45deg;
  background: var(--tone);
  box-shadow: 0 0 0 1.5px var(--card);
}

.arrival.selected { scale: 1.4; background: white; }

/* Only its head takes the pointer, and that's clear of the bars and the arrivals. */
.deadline {
  position: absolute;
  bottom: calc(var(--chart-height) - 8px);
  z-index: 1;
  border: solid transparent;
  border-width: 8px 6px 0;
  border-top-color: currentColor;
  margin-left: -6px;
  color: var(--muted-foreground);
}

.deadline::after {
  content: "";
  position: absolute;
  top: -2px;
  left: -1px;
  width: 2px;
  height: calc(var(--chart-height) - 6px);
  background: currentColor;
  pointer-events: none;
}

.deadline.met { color: var(--delivered); }
.deadline.unmet { color: var(--lost); }
.deadline.selected { z-index: 3; filter: drop-shadow(0 0 1px white) drop-shadow(0 0 1px white); }
