.dates { display: grid; grid-template-columns: 1fr 1fr; gap: 0.75rem; align-items: start }
.dates input { min-width: 0 }
.overlaps { margin: 0; color: var(--muted-foreground); font-size: 0.8125rem }
.remove { margin-inline-end: auto }
