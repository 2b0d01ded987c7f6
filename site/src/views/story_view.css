ol { display: grid; gap: 2px; margin: 0.6rem 0 0; padding: 0; list-style: none }
li { margin: 0 }

.step { display: grid; grid-template-columns: 10rem 0.7rem 13rem 1fr; align-items: center; gap: 0 0.8rem; min-height: 2rem }
time { color: var(--muted-foreground); font-variant-numeric: tabular-nums }
i { align-self: stretch; border-radius: 3px }
.end-mark { background: #bd1f28 }

@media (max-width: 76rem) {
  .step { grid-template-columns: 0.7rem 1fr; margin-bottom: 0.4rem }
  i { grid-area: 1 / 1 / span 3 }
}

@media (forced-colors: active) { .end-mark { background: CanvasText } }
