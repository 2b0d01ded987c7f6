.holidays { display: grid; grid-template-columns: minmax(0, 1fr); gap: 0.6rem }
p, ul { margin: 0 }
li { flex-wrap: nowrap; gap: 0.2rem }
li > div { min-width: 0; overflow-wrap: anywhere }
li b { font-weight: 600 }
