.overrides { display: grid; gap: 0.2rem; margin: 0; padding-inline: 1.2rem; border-radius: 1rem; list-style: none }
li { margin: 0 }
