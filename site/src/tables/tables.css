/* A table would otherwise paint the page's background over the panel's. */
section :global(:is(tr, th)) { --row-background: var(--card); background: var(--card); }
section :global(tbody tr:hover) { --row-background: var(--muted); }

/* A long name gives way to the figures. It wraps, and is cut short after three lines. */
section :global(tbody .link) {
  display: -webkit-box;
  -webkit-box-orient: vertical;
  -webkit-line-clamp: 3;
  overflow: hidden;
  overflow-wrap: anywhere;
  white-space: normal;
  text-align: left;
}

section :global(.name) { min-width: 5rem; }
section :global(.wordy) { white-space: normal; }

/* The deadlines' column needs room that the narrowest table hasn't got. Below this, rows are cards. */
@media (width > 48rem) {
  section :global(.crowded :is(th, td)) { padding-inline: 0.4rem; }
  section :global(.crowded th button) { white-space: normal; }
}
