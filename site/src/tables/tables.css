/* A table's rows are painted with the page's background color. */
section { --background: var(--card); }
