.bar, .name { position: absolute; top: 0.45rem; height: 1.25rem; }

.bar {
  min-width: 4px;
  min-height: 0;
  padding: 0;
  border-radius: 4px;
  background: var(--tone);
  box-shadow: 0 0 0 1px var(--card);
  cursor: grab;
  touch-action: none;
}

.bar:hover { filter: brightness(1.15); }
.bar[aria-pressed="true"] { z-index: 1; box-shadow: 0 0 0 2px var(--card), 0 0 0 3.5px white; }
.bar.held { cursor: grabbing; }
.bar.pass { border: 1.5px solid var(--tone); background: transparent; }
.bar.canceled { border: 1.5px dashed var(--tone); background: transparent; }

.grip { position: absolute; inset-block: -2px; width: min(9px, 25% + 3px); cursor: ew-resize; }
.grip.left { left: -4px; }
.grip.right { right: -4px; }

.name {
  z-index: 1;
  display: flex;
  font-size: 0.6875rem;
  line-height: 1.25rem;
  white-space: nowrap;
  pointer-events: none;
}

.name span { position: sticky; overflow: hidden; text-indent: 0.35rem; text-overflow: ellipsis; }
.name.inside { font-weight: 600; }
.name.inside span { left: var(--heading-width); }

/* A name that follows its bar backs onto it at the right edge. */
.name:not(.inside)::before { content: ""; flex: none; width: var(--bar-width); }
.name:not(.inside) span { right: 0; padding-right: 2px; }

/* An outline keeps a light name legible over a bar, or the stripes where Mars has set. */
:is(.name:not(.inside), .pass + .name) span { -webkit-text-stroke: 3px var(--card); paint-order: stroke; }

.bar:not(.pass, .canceled) + .name.inside { color: var(--background); }
.canceled + .name { color: var(--muted-foreground); text-decoration: line-through; }
