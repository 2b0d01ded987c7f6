.week { --gutter: 4rem; --stay: #1b4fd0; padding-right: 1.8rem }

header { display: flex; align-items: center; gap: 0.3rem; min-height: 2.4rem }
.week h2 { margin-right: auto }
h2 small { color: var(--muted-foreground); font-weight: 400; white-space: nowrap }

.hours, .days, .key { margin-left: var(--gutter) }
.hours { display: flex; margin-top: 0.3rem; color: var(--muted-foreground); font-size: 0.72rem }
.hours span { flex: 1 1 0; padding: 0 0 0.15rem 0.25rem; border-left: 1px solid var(--input); white-space: nowrap }

/* If a holiday makes one row taller, they all grow, since a pointer's day is found by sevenths. */
.week :global(.days) { display: grid; grid-template-columns: minmax(0, 1fr); grid-auto-rows: 1fr }
.day { position: relative; display: flex; flex-direction: column; min-height: 2.9rem; padding-block: 2px }
.holiday {
  margin: 0;
  padding: 0 0.4rem;
  border-radius: 6px 6px 0 0;
  background: var(--primary);
  color: var(--primary-foreground);
  font: 700 0.76rem/1.1rem var(--font-sign);
  overflow-wrap: anywhere;
}
.holiday + .track { border-radius: 0 0 6px 6px }
h3 {
  position: absolute;
  inset: 0 100% 0 auto;
  display: flex;
  align-items: center;
  gap: 0.3rem;
  width: var(--gutter);
  margin: 0;
  font-size: 0.85rem;
  pointer-events: none;
}
h3 span { color: var(--muted-foreground); font-weight: 400 }

.track { display: flex; flex: 1 0 2.5rem; border-radius: 6px; overflow: hidden }

.block {
  container-type: inline-size;
  display: flex;
  flex: none;
  align-items: start;
  box-shadow: inset -1px 0 var(--card);
  font: 700 0.76rem/1rem var(--font-sign);
  overflow: hidden;
}
.block > * { margin: 0.2rem 0 0 0.2rem }
.block b { flex: none; min-width: 1rem; border-radius: 1rem; background: var(--card); text-align: center }
.block span { overflow: hidden; text-overflow: ellipsis; white-space: nowrap }
@container (max-width: 3.6rem) { .block span { display: none } }

.stay { position: absolute; bottom: 0.45rem; height: 0.5rem; background: var(--stay); box-shadow: 0 0 0 1px #fff; pointer-events: none }

/* The minutes of grace would be hidden under the violation's pin. */
.with-grace { z-index: 1 }

/* The two pins face away from the stay, so that even a short one shows between them. */
.pin {
  position: absolute;
  bottom: 0;
  display: grid;
  place-items: center;
  width: 1.6rem;
  height: 1.4rem;
  box-shadow: 0 0 0 1px #fff, 0 2px 4px #0005;
  color: #fff;
  pointer-events: none;
}
.arrival { translate: -100%; border-radius: 0.7rem 2px 2px 0.7rem; background: var(--stay) }
.violation { border-radius: 2px 0.7rem 0.7rem 2px }
.violation, .arrival.banned { background: #bd1f28 }

.key { display: flex; flex-wrap: wrap; gap: 0.2rem 1rem; margin-block: 0.6rem 0; padding: 0; color: var(--muted-foreground); font-size: 0.8rem }
.key li { display: flex; align-items: center; gap: 0.35rem; margin: 0 }
.key .hint { margin-left: auto }
.key i { width: 1.2rem; height: 0.8rem; border-radius: 3px }
.key .key-stay { height: 0.4rem; background: var(--stay) }

@media (max-width: 40rem) {
  .week { --gutter: 2.2rem; padding-left: 0.7rem; padding-right: 1.1rem }
  h2 small { display: block }
  h3 { flex-direction: column; align-items: start; justify-content: center; gap: 0; font-size: 0.78rem }
  .hours span:nth-child(even) { display: none }
}

@media (forced-colors: active) {
  /* Highlight can be see-through, so it has a backing. */
  .week { --stay: linear-gradient(Highlight, Highlight) Canvas }
  .track, .holiday + .track { border-radius: 0 }
  .block { box-shadow: inset 0 0 0 1px CanvasText }
  .block b, .block span { border-radius: 0; background: Canvas }
  .block span { margin-left: 0; padding-right: 0.2rem }
  .stay, .pin, .key-stay { forced-color-adjust: none; box-shadow: 0 0 0 2px Canvas; color: HighlightText }
  .violation, .arrival.banned { background: CanvasText; color: Canvas }
}
