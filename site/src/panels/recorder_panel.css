#shares { display: flex; height: 2rem; }
.share { flex-basis: 0; border-radius: 5px; background: var(--tone); }

/* A boundary has a width of its own, so that it can't cover the next one when a share is empty. */
.boundary { position: relative; flex: none; width: 16px; cursor: col-resize; }

.boundary::after {
  content: "";
  position: absolute;
  inset: -4px 5px;
  border-radius: 3px;
  background: white;
  box-shadow: 0 0 0 2px var(--card);
}

.usage { display: grid; flex: 1; grid-template-columns: 1fr auto; line-height: 1.3; }
.usage small { grid-column: 1 / -1; }
.usage small:not(.bad) { color: var(--muted-foreground); }
