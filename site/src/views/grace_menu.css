.grace { display: grid; gap: 0.6rem }
label { font-size: 1.05rem; font-weight: 600 }
p { margin: 0 }
