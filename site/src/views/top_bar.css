.top-bar { display: flex; flex-wrap: wrap; align-items: center; gap: 0.5rem; padding: 0.8rem 0 }
h1 { display: flex; align-items: center; gap: 0.5rem; margin: 0 auto 0 0; font-size: 1.2rem }
h1 :global(svg) { width: 1.8rem; height: 1.8rem; color: var(--primary-text) }
.alert { width: 100% }

@media (max-width: 36rem) { h1 { width: 100% } }
