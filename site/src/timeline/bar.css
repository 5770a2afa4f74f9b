.bar, .name { position: absolute; top: 0.45rem; height: 1.25rem; }

.bar {
  min-width: 4px;
  min-height: 0;
  padding: 0;
  border-radius: 4px;
  background: var(--tone);
  box-shadow: 0 0 0 1px var(--card);
}

.bar.pass { border: 1.5px solid var(--tone); background: transparent; }
.bar.canceled { border: 1.5px dashed var(--tone); background: transparent; }

.name {
  overflow: hidden;
  font-size: 0.6875rem;
  line-height: 1.25rem;
  text-indent: 0.35rem;
  text-overflow: ellipsis;
  white-space: nowrap;
  pointer-events: none;
}

.name.inside { font-weight: 600; }
.bar:not(.pass, .canceled) + .name.inside { color: var(--background); }
.canceled + .name { color: var(--muted-foreground); text-decoration: line-through; }
