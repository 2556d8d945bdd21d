.heap-card { display: grid; gap: 0.5rem; width: min(20rem, 100vw - 3rem); max-width: 100% }
header, li { display: flex; gap: 1rem; align-items: baseline; justify-content: space-between }
h3 { font-size: 1.2rem }
header span, time { flex: none; font-variant-numeric: tabular-nums }
header span, p { color: var(--muted-foreground) }
p { margin: 0; font-size: 0.75rem }
ol { display: grid; gap: 0.25rem; margin: 0; padding: 0 }
li { margin: 0 }
.to-come { color: var(--primary-text); font-weight: 600 }
