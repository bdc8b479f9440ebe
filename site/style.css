@import "stet/look";
@import "./steady_buttons.css";

@palette { color: #7a4a21; gray: warm }

:root {
  --font-size: 16px;
  --font-heading: "Iowan Old Style", "Palatino Linotype", Palatino, Georgia, serif;
  --radius: 10px;

  --paper: light-dark(#f6efe1, #191511);
  --panel: light-dark(#fffdf8, #241e18);
  --line: light-dark(#e2d5bd, #43382c);
  --secondary: light-dark(#f3e9d6, #352c23);
  --background: var(--panel);
  --soil: #33241a;
  --gold: #f3bd3e;

  --keep: light-dark(#2f6b36, #8ccb8b);
  --ship: light-dark(#ad3418, #f5947a);
  --undecided: light-dark(#856000, #e9c35d);
  --bruise: light-dark(#5c4f9c, #b5a9f0);
}

html, body { background: var(--paper) }
h1, h2, h3, p, figure { margin: 0 }
h1, h2, h3 { font-family: var(--font-heading); letter-spacing: -0.01em; overflow-wrap: anywhere }
h1 { font-size: clamp(1.6rem, 4vw, 2.2rem); line-height: 1.1 }
h2 { font-size: 1.3rem }

button:not([class], [role]), .button:not(.primary) { box-shadow: inset 0 0 0 1px var(--line) }

.panel {
  display: flex;
  flex-direction: column;
  gap: 0.9rem;
  min-width: 0;
  padding: clamp(0.9rem, 2.5vw, 1.4rem);
  border: 1px solid var(--line);
  border-radius: 16px;
  background: var(--panel);
}

.heading > * { min-width: 0 }
.alert { overflow-wrap: anywhere }
.heading { display: flex; flex-wrap: wrap; align-items: center; justify-content: space-between; gap: 0.5rem 1rem }
.note { color: var(--muted-foreground); font-size: 0.875rem }
.eyebrow { color: var(--muted-foreground); font-size: 0.75rem; font-weight: 700; letter-spacing: 0.06em; text-transform: uppercase }

/* A tone colors whatever inside it uses --tone. */
.tone-open, .tone-held-up { --tone: var(--muted-foreground) }
.tone-keep, .tone-hold { --tone: var(--keep) }
.tone-ship, .tone-now, .tone-early, .tone-rot { --tone: var(--ship) }
.tone-undecided, .tone-watch, .tone-mixed { --tone: var(--undecided) }
.tone-bruising { --tone: var(--bruise) }

/* A lot that's held up has no verdict to color it, so only its tag stands out. */
.tag.tone-held-up { --tone: var(--undecided) }

.tag {
  display: inline-block;
  padding: 0.1rem 0.6rem;
  border-radius: 1rem;
  background: color-mix(in srgb, var(--tone) 13%, transparent);
  color: var(--tone);
  font-size: 0.8rem;
  font-weight: 700;
  white-space: nowrap;
}

/* The shipping order wraps to fit a tablet or a sheet of paper, and doesn't scroll sideways. */
.order table { table-layout: auto !important }
.order :is(table, td) { min-width: 0 !important }

@media print {
  .order td { font-size: 0.8rem }
  html, body { background: none }
  .panel { break-inside: avoid; print-color-adjust: exact }
  .panel.order { break-inside: auto }
  .screen-only { display: none !important }
}
