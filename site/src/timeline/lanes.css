.instrument { height: 5.25rem; --chart-height: 3rem; }
.station { height: 2.25rem; }
.blackout { background: var(--blackout); }
.below-horizon { background: var(--below-horizon); }
.receiving { --band-top: 0.45rem; height: 1.25rem; background: var(--tone); opacity: 0.4; }
.low-sky { background: var(--low-sky); }
.offer {
  --band-top: 0.45rem;
  z-index: 1;
  min-width: 4px;
  height: 1.25rem;
  border: 2px solid var(--delivered);
  border-radius: 4px;
  box-shadow: 0 0 6px var(--delivered);
  pointer-events: none;
}

.bars { position: absolute; inset: 0; }

@media (max-height: 52rem) {
  .instrument { height: 4.25rem; --chart-height: 2.1rem; }
}
