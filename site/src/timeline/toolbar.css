.toolbar { display: flex; flex-wrap: wrap; align-items: center; gap: 0.5rem; padding: 0.45rem 0.75rem; }
.play { width: 5.25rem; }
select { width: auto; min-height: 0; height: 1.75rem; padding-block: 0; border-color: var(--border); }

.legend {
  display: flex;
  flex-wrap: wrap;
  gap: 0.15rem 0.9rem;
  margin: 0 auto;
  padding: 0;
  color: var(--muted-foreground);
  font-size: 0.75rem;
}

.legend li { display: flex; align-items: center; gap: 0.35rem; }
.legend i { width: 0.8rem; height: 0.8rem; border-radius: 2px; }
.legend .blocked { background: #c2603a55; }
.legend .set { border: 1px solid var(--unused); background: var(--below-horizon); }
.legend .low { background: var(--low-sky); }
.legend .unused { background: var(--unused); }
.legend .arrives { rotate: 45deg; scale: 0.6; background: var(--foreground); }
.legend .needed { clip-path: polygon(5% 15%, 95% 15%, 50% 85%); background: var(--foreground); }

.zoom > :global(*) { position: static; flex-direction: row; }
.zoom :global(button) { width: 1.75rem; min-width: 0; height: 1.75rem; min-height: 0; }

@media (max-width: 82rem) {
  .legend { order: 1; width: 100%; }
  .zoom { margin-left: auto; }
}

/* A longer legend needs a wider window before it fits beside the buttons. */
@media (82rem < width <= 92rem) {
  .legend:has(.low) { order: 1; width: 100%; }
  .legend:has(.low) + .zoom { margin-left: auto; }
}

@media (max-width: 28rem) {
  .toolbar { display: grid; grid-template-columns: auto 1fr auto; }
  .legend { grid-column: span 2; order: 0; }
}

/* With Add beside it, the speed would be cut short. */
@media (width < 22.5rem) {
  .toolbar { grid-template-columns: auto 1fr; }
  .legend { order: 1; }
}
