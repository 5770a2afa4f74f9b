.app { max-width: 120rem; margin-inline: auto; padding: 0 1rem 2rem; }

main { display: grid; grid-template-columns: minmax(0, 1fr); align-items: start; gap: 0.75rem; }

@media (min-width: 70rem) {
  main { grid-template-columns: minmax(0, 1fr) 20.5rem; grid-template-rows: auto auto 1fr; }

  /* The totals stay in sight while the lowest lanes are dragged. */
  main > :global(aside) {
    position: sticky;
    top: 0.5rem;
    grid-area: 1 / 2 / -1 / 3;
    max-height: calc(100dvh - 1rem);
    overflow-y: auto;
    scrollbar-width: thin;
  }
}
