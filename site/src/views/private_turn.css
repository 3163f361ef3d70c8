main { gap: 0.75rem }
header { display: flex; align-items: end; justify-content: space-between; gap: 1rem }
h1 { font-size: 1.9rem }
