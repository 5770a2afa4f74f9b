.verdict { display: flex; flex-wrap: wrap; align-items: baseline; justify-content: space-between; }
.verdict strong { font-size: 1.25rem; line-height: 1.2; letter-spacing: -0.02em; }
.verdict small { color: var(--muted-foreground); font-size: 0.75rem; }
#deadlines-met { font-weight: 600; }

/* A long list scrolls, so that Details stays near. The padding leaves room for a focus ring. */
#unmet { max-height: 8rem; margin: -0.5rem -0.25rem -0.25rem; padding: 0.25rem; overflow-y: auto; scrollbar-width: thin; }
#unmet span { flex: none; }
