.editor { width: min(62rem, 100vw - 1rem); max-width: none }

form { display: grid; grid-template-columns: minmax(0, 1fr) 20rem; align-items: start; gap: 1rem; max-width: none }
footer, form > :global(.warning) { grid-column: 1 / -1 }
footer { justify-content: end }

.parts, .part { display: grid; grid-template-columns: minmax(0, 1fr); gap: 0.8rem }
.part { padding: 0.9rem; border: 1px solid var(--border); border-radius: 0.8rem }
.part header { display: flex; align-items: center; justify-content: space-between }
.part h3 { margin: 0 }

.preview { position: sticky; top: 0; display: grid; gap: 0.8rem; padding: 1.6rem 1.2rem; border-radius: 0.8rem; background: var(--sky); text-align: center }

@media (max-width: 52rem) {
  .editor { padding-inline: 0.7rem }
  form { grid-template-columns: minmax(0, 1fr) }
  .preview { position: static }
}
