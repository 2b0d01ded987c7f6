.grace { display: grid; gap: 0.6rem }
label { grid-template-columns: auto minmax(0, 1fr); align-items: center; gap: 1rem; font-size: 1.05rem; font-weight: 600 }
p { margin: 0 }
