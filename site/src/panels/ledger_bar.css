.place-delivered { --place: var(--delivered); }
.place-in_flight { --place: var(--in-flight); }
.place-stored { --place: var(--stored); }
.place-lost { --place: var(--lost); }

.shares { display: flex; gap: 2px; height: 0.5rem; border-radius: 4px; background: var(--border); overflow: hidden; }
.shares span { min-width: 2px; background: var(--place); }

dl { display: grid; gap: 0.05rem; margin: 0.5rem 0 0; font-size: 0.8125rem; }
dl div { display: flex; flex-wrap: wrap; column-gap: 0.4rem; }
dt { display: flex; align-items: center; gap: 0.45rem; color: inherit; font-weight: 400; }
dt::before { content: ""; width: 0.5rem; height: 0.5rem; border-radius: 2px; background: var(--place); }
dd { margin: 0 0 0 auto; }
.nothing { color: var(--muted-foreground); }
