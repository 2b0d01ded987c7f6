.trial { display: flex; flex-wrap: wrap; align-content: space-between; gap: 0.8rem 1.5rem }
.trial fieldset { width: 100% }
.trial .arrival-field { flex: 1; width: auto; min-width: 0 }

.vehicle { flex: 1 1 0; flex-direction: column; justify-content: start; gap: 0; padding: 0.4rem 0.15rem 0.1rem }
.vehicle :global(svg) { width: 1.5rem; height: 1.5rem }
.vehicle span { padding-inline: 0.2rem; font-size: 0.76rem; white-space: nowrap }
.vehicles { flex-wrap: nowrap }
.vehicles > .vehicle { min-width: min-content }

/* There's room for two lines, so that the tiles keep their size as the arrival changes. */
.vehicle small { min-height: 2.4em; font-size: 0.72rem; font-weight: 400; line-height: 1.2; text-align: center }
.vehicle:has(:checked) small { color: inherit }
