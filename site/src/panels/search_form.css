.ask { display: flex; flex-wrap: wrap; align-items: center; gap: 0.5rem; }
.ask button { flex: 1; }
label { display: flex; align-items: center; gap: 0.4rem; color: var(--muted-foreground); font-size: 0.75rem; font-weight: 400; }
input { width: 3.25rem; padding-inline: 0.5rem 0.25rem; color: var(--foreground); }

[role="status"] > * { margin-top: 0.6rem; }
#offers { gap: 0.5rem; scroll-margin-block: 0.75rem; }
#offers li { align-items: center; }
#offers li > div { text-align: left; }
#offers button { flex: none; }
