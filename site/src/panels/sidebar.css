aside { display: grid; grid-template-columns: minmax(0, 1fr); align-content: start; gap: 0.75rem; }
.hints { display: grid; gap: 0.5rem; margin: 0; padding: 0; color: var(--muted-foreground); list-style: none; }
.hints b { color: var(--foreground); font-weight: 600; }

@media (44rem <= width < 70rem) {
  aside { grid-template-columns: repeat(2, minmax(0, 1fr)); align-items: start; }
}
