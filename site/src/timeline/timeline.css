.timeline {
  --heading-width: 7.75rem;
  border: 1px solid var(--border);
  border-radius: var(--panel-radius);
  background: var(--card);
  overflow: hidden;
}

.scroller { overflow-x: auto; isolation: isolate; }
.strip { position: relative; min-width: 46rem; user-select: none; }
