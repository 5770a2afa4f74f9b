@import "stet/look";

@palette { color: #e8804d; gray: cool }

/* What's shared is here. Each view's own styles are in a .css file beside it. */
:root {
  --font-size: 14px;
  --panel-radius: 10px;

  /* The page is always dark on a screen, so the light colors are only for paper. */
  --background: light-dark(white, #090c14);
  --card: light-dark(white, #111623);
  --popover: light-dark(white, #1a2132);
  --muted: light-dark(#eceef3, #171d2d);
  --secondary: light-dark(#eceef3, #1f2739);
  --accent: light-dark(#eceef3, #272f45);
  --border: light-dark(#eceef3, #242c40);

  --lost: #ff5d73;
  --delivered: #6fdc9a;
  --in-flight: #f2f5ff;
  --stored: #8794b5;
  --unused: #39435c;
  --overflow: repeating-linear-gradient(135deg, #ff5d73a0 0 2px, #ff5d7330 2px 5px);
  --blackout: #c2603a1f;
  --below-horizon: repeating-linear-gradient(135deg, #020308 0 4px, #4a5678 4px 6px);

  /* A blackout or a pass's data shows between these lines. */
  --low-sky: repeating-linear-gradient(#e6cf4ab0 0 1.5px, #e6cf4a18 1.5px 4px);
}

.tone-camera { --tone: #f5b454; }
.tone-spectrometer { --tone: #b99bff; }
.tone-radar { --tone: #45d3c0; }
.tone-weather { --tone: #68b2ff; }
.tone-earth { --tone: #c9d5ee; }

body { font-variant-numeric: tabular-nums; }
main :where(h2, h3, p), h1 { margin: 0; }

.panel, [role="tabpanel"] {
  display: grid;
  grid-template-columns: minmax(0, 1fr);
  align-content: start;
  gap: 0.6rem;
}

.panel {
  padding: 0.85rem 1rem;
  border: 1px solid var(--border);
  border-radius: var(--panel-radius);
  background: var(--card);
}

.panel.tabbed { padding-top: 0.25rem; }
[role="tabpanel"] { padding-top: 0.25rem; }

.eyebrow {
  color: var(--muted-foreground);
  font-size: 0.6875rem;
  font-weight: 600;
  letter-spacing: 0.08em;
  text-transform: uppercase;
}

.ruled { margin-top: 0.25rem; padding-top: 0.75rem; border-top: 1px solid var(--border); }
.toned { color: var(--tone); }
.good { color: var(--delivered); }
.bad { color: var(--lost); }

.headline strong { font-size: 1.125rem; }
:is(.headline, .lines) small { display: block; color: var(--muted-foreground); font-size: 0.8125rem; }

/* A list whose rows have a name at the left and a figure at the right. */
.lines { display: grid; gap: 0.35rem; margin: 0; padding: 0; font-size: 0.8125rem; list-style: none; }
.lines:empty { display: none; }
.lines li { display: flex; align-items: baseline; justify-content: space-between; gap: 0.75rem; }
.lines li > :last-child { text-align: right; }
.lines .link { overflow-wrap: anywhere; white-space: normal; text-align: left; }
