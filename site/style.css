@import "stet/look";

@palette { color: #174d9e; gray: cool }

:root {
  --font-sign: "Roboto Condensed", "Arial Narrow", "Liberation Sans Narrow", "Avenir Next Condensed",
    sans-serif-condensed, sans-serif;
  --page: #f2f3f0;
  --sky: linear-gradient(#9fd0ee, #e3f0f0);
  --concrete: #d9d7d0;
  --banned: #f6b9b4;
  --limited: #fbe3a0;
  --open: #dff0e3;
  print-color-adjust: exact;
}

@media screen and (prefers-color-scheme: dark) {
  :root {
    --page: #0d0f12;
    --sky: linear-gradient(#101c33, #34405a);
    --concrete: #2a2d31;
    --banned: #752a2c;
    --limited: #635016;
    --open: #1c3327;
  }
}

html, body { background: var(--page) }

.page { max-width: 92rem; margin: 0 auto; padding: 0 1.25rem 2rem }

main { display: grid; grid-template-columns: 24rem minmax(0, 1fr); gap: 1rem; align-items: start }

.post { display: grid; grid-template-columns: minmax(0, 1fr); gap: 1rem; order: -1 }

/* The form and the answer share a row if there's room, and the rest each have their own. */
.desk { display: flex; flex-wrap: wrap; gap: 1rem }
.desk > * { flex: 1 1 100%; min-width: 0 }
.desk > :is(.trial, .verdict) { flex-basis: 22rem }

/* The page shrinks and grows during a drag, and a scroll bar that came would narrow the week. */
html { scrollbar-gutter: stable }

.card { padding: 1rem 1.2rem; border-radius: 1rem }
.card h2 { margin: 0; font-size: 1.05rem }

fieldset { display: flex; flex-flow: row wrap; align-items: stretch; gap: 0.35rem; min-width: 0; margin: 0; padding: 0; border: 0 }
legend { margin-bottom: 0.3rem; padding: 0; font-size: inherit; font-weight: 500; overflow-wrap: anywhere }

/* A checkbox or a radio button that looks like a tile. The real one lies over it, unseen. */
.choice {
  position: relative;
  display: flex;
  align-items: center;
  justify-content: center;
  gap: 0.35rem;
  padding: 0.35rem 0.6rem;
  border: 1px solid var(--border);
  border-radius: var(--radius);
  background: var(--muted);
  font-size: 0.82rem;
  font-weight: 600;
  overflow-wrap: anywhere;
}
.choice input { position: absolute; inset: 0; width: 100%; height: 100%; margin: 0; opacity: 0; cursor: pointer }
.choice:hover { border-color: var(--input) }
.choice:has(:checked) { border-color: var(--primary); background: var(--primary); color: var(--primary-foreground) }
.choice:has(:focus-visible) { outline: 2px solid var(--ring); outline-offset: 2px }

/* A ban is striped too, so that it doesn't rest on telling red from green. */
.tone-banned { background: repeating-linear-gradient(-45deg, #0000 0 5px, #d0303028 5px 8px) var(--banned) }
.tone-limited { background: var(--limited) }
.tone-open { background: var(--open) }

/* On a phone, the officer's part comes first. */
@media (max-width: 62rem) {
  .post { order: 0 }
  .page { padding-inline: 0.6rem }
  main { grid-template-columns: minmax(0, 1fr) }
}

/* A high-contrast theme takes away backgrounds, so these are drawn again in the theme's own colors. */
@media (forced-colors: active) {
  .choice:has(:checked) {
    forced-color-adjust: none;
    border-color: Highlight;
    outline-color: CanvasText;
    background: Highlight;
    color: HighlightText;
  }

  .tone-banned, .tone-limited, .tone-open { forced-color-adjust: none; box-shadow: inset 0 0 0 1px CanvasText; color: CanvasText }
  .tone-banned { background: repeating-linear-gradient(-45deg, Canvas 0 3px, CanvasText 3px 6px) }
  .tone-limited { background: radial-gradient(CanvasText 1px, Canvas 1.3px) 0 0 / 5px 5px }
  .tone-open { background: Canvas }
}
