header {
  display: flex;
  flex-wrap: wrap;
  align-items: center;
  justify-content: space-between;
  gap: 0.25rem 1rem;
  padding-block: 0.6rem;
}

h1 { display: flex; align-items: center; gap: 0.6rem; font-size: 1.125rem; }
h1 :global(svg) { color: var(--primary-text); }
.row { --gap: 0.125rem; }
.tagline { margin: 0 auto 0 0; color: var(--muted-foreground); }

@media (max-width: 70rem) {
  .tagline { display: none; }
}
