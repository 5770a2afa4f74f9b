.ruler { height: 1.875rem; }

.tick {
  position: absolute;
  bottom: 0;
  padding: 0 0 0.2rem 0.35rem;
  border-left: 1px solid var(--border);
  color: var(--muted-foreground);
  font-size: 0.6875rem;
  white-space: nowrap;
}

.tick.midnight { border-color: var(--muted-foreground); color: var(--foreground); font-weight: 600; }
