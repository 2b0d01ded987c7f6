@import "stet/look";

@palette { color: #174d9e; gray: cool }

:root {
  --font-sign: "Roboto Condensed", "Arial Narrow", "Liberation Sans Narrow", "Avenir Next Condensed",
    sans-serif-condensed, sans-serif;
  --page: #f2f3f0;
  --sky: linear-gradient(#9fd0ee, #e3f0f0);
  --concrete: #d9d7d0;
  print-color-adjust: exact;
}

@media screen and (prefers-color-scheme: dark) {
  :root {
    --page: #0d0f12;
    --sky: linear-gradient(#101c33, #34405a);
    --concrete: #2a2d31;
  }
}

body { background: var(--page) }

.page { max-width: 92rem; margin: 0 auto; padding: 0 1.25rem 2rem }

.top-bar { display: flex; flex-wrap: wrap; align-items: center; gap: 0.5rem; padding: 0.8rem 0 }
.top-bar h1 { display: flex; align-items: center; gap: 0.5rem; margin: 0 auto 0 0; font-size: 1.2rem }
.top-bar h1 svg { width: 1.8rem; height: 1.8rem; color: var(--primary-text) }

main { display: grid; grid-template-columns: 24rem minmax(0, 1fr); gap: 1rem; align-items: start }

@media (max-width: 62rem) {
  .page { padding-inline: 0.6rem }
  main { grid-template-columns: minmax(0, 1fr) }
}
