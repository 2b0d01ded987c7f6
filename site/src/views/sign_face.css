/* A sign is painted metal, so it keeps its colors in dark mode. */
.sign-face {
  display: grid;
  gap: 4px;
  padding: 5px;
  border-radius: 12px;
  background: linear-gradient(160deg, #fff, #eff0ec);
  box-shadow: 0 0 0 1px #0002, 0 6px 12px -4px #0006;
  font-family: var(--font-sign);
  font-weight: 700;
  line-height: 1.15;
  text-align: center;
  text-transform: uppercase;
  overflow-wrap: anywhere;
}

.panel {
  display: grid;
  grid-template-columns: 3.9rem 1fr;
  border: 3px solid var(--ink);
  border-radius: 8px;
  color: var(--ink);
}

.ink-red { --ink: #bd1f28 }
.ink-green { --ink: #0b6b3c }
.ink-blue { --ink: #174d9e }
.ink-yellow { --ink: #24211a; --on-ink: #ffd23c; background: #ffd23c }

.symbol, .exceptions { background: var(--ink); color: var(--on-ink, #fff) }
.symbol { display: grid; place-content: center; padding-right: 3px }
.symbol :global(svg) { width: 2.4rem; height: 2.4rem }
.symbol b { font-size: 2.6rem; line-height: 1 }
.symbol i { font-size: 0.8rem; font-style: normal }

.legend { display: grid; gap: 2px; padding: 0.55rem 0.4rem; font-size: 1rem; text-wrap: balance }
.legend strong { font-size: 1.3rem; font-weight: 700 }
.legend small { color: inherit; font-size: 0.78rem }
.legend .extent { font-size: 0.85rem; text-wrap: wrap }

.exceptions {
  grid-column: 1 / -1;
  margin: 0;
  padding: 0.3rem 0.3rem 0.15rem;
  border-top: 1px solid;
  font-size: 0.78rem;
}
