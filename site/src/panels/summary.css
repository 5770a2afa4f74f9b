.verdict { display: flex; flex-wrap: wrap; align-items: baseline; justify-content: space-between; }
.verdict strong { font-size: 1.25rem; line-height: 1.2; letter-spacing: -0.02em; }
.verdict small { color: var(--muted-foreground); font-size: 0.75rem; }
