.toolbar { display: flex; flex-wrap: wrap; align-items: center; gap: 0.5rem; padding: 0.45rem 0.75rem; }
.play { width: 5.25rem; }
select { width: auto; min-height: 0; height: 1.75rem; padding-block: 0; border-color: var(--border); }
