/* A table would otherwise paint the page's background over the panel's. */
section :global(:is(tr, th)) { --row-background: var(--card); background: var(--card); }
section :global(tbody tr:hover) { --row-background: var(--muted); }
