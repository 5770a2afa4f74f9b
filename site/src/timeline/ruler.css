.ruler { height: 1.875rem; }

.tick {
  position: absolute;
  bottom: 0;
  padding: 0 0 0.2rem 0.35rem;
  border-left: 1px solid var(--border);
  color: var(--muted-foreground);
  font-size: 0.6875rem;
  white-space: nowrap;
}

.tick.midnight { border-color: var(--muted-foreground); color: var(--foreground); font-weight: 600; }

#clock { color: var(--primary-text); }

/* An invisible slider covers the ruler, which gives the playhead its pointer, touch and keys. */
input { position: absolute; inset: 0; width: 100%; height: 100%; margin: 0; appearance: none; opacity: 0; cursor: ew-resize; }
input::-webkit-slider-thumb { width: 1px; border: 0; appearance: none; }
input::-moz-range-thumb { width: 1px; border: 0; }
.ruler:has(input:focus-visible) { outline: 2px solid var(--ring); outline-offset: -2px; }

.over-tracks { position: absolute; inset: 0 0 0 var(--heading-width); overflow: clip; pointer-events: none; }
.playhead { position: absolute; inset-block: 0; width: 1px; background: var(--primary-text); }

.playhead::before {
  content: "";
  position: absolute;
  left: -6px;
  width: 13px;
  height: 11px;
  background: inherit;
  clip-path: polygon(0 0, 100% 0, 50% 100%);
}
