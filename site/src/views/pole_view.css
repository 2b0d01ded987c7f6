.street {
  --steel: linear-gradient(90deg, #6f7a82, #dfe5e8 40%, #7c878e);
  display: flex;
  flex-direction: column;
  align-items: center;
  gap: 1rem;
  padding-top: 1.4rem;
  border-radius: 1rem;
  background:
    var(--steel) center 2rem / 14px 100% no-repeat,
    var(--sky);
}

.blade {
  max-width: 90%;
  margin: 0;
  padding: 0.35rem 1.4rem;
  border: 2px solid #fff;
  border-radius: 8px;
  background: #0b6b3c;
  box-shadow: 0 0 0 3px #0b6b3c, 0 6px 12px -2px #0007;
  color: #fff;
  font: 700 1.45rem/1.2 var(--font-sign);
  text-align: center;
  overflow-wrap: anywhere;
}

/* A row's handle is as wide as its tools, which keeps the sign centered on the pole. */
.signs { gap: 0.7rem; width: 100%; min-height: 6rem; padding: 0 0.5rem }
.signs > :global(li) { gap: 0.3rem; padding: 0; border: 0; background: none; box-shadow: none }
.signs > :global(li > button) { flex: none; margin: 0 0.35rem; color: var(--foreground) }

.mounted { display: grid; flex: 1; grid-template-columns: minmax(0, 1fr) 2.2rem; gap: 0.3rem }
.responsible :global(.sign-face) { box-shadow: 0 0 0 4px #ff8a1e, 0 0 18px 4px #ff8a1e99 }

.tags { display: flex; flex-wrap: wrap; justify-content: center; gap: 0.2rem; margin: -0.25rem 0 0 }
.tags > * { padding: 0.1rem 0.55rem; border-radius: 1rem; box-shadow: 0 1px 3px #0005; font-size: 0.72rem }
.tag, .dates { background: var(--card) }
.dates { display: flex; align-items: center; gap: 0.3rem }
.blame { background: #ff8a1e; color: #171c24; font-weight: 700 }

.tools { display: grid; place-content: center }
.tools button { color: var(--foreground) }

.sidewalk {
  width: 100%;
  margin: auto 0 0;
  padding: 0.8rem 1.4rem;
  border-bottom: 10px solid #e9b824;
  border-radius: 0 0 1rem 1rem;
  background: var(--concrete);
  font-size: 0.85rem;
  text-align: center;
}
