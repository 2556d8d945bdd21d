.birth { display: grid; grid-template-columns: minmax(0, 1fr) auto; gap: 0.5rem; align-items: end }
button { align-self: end }
.mistake { grid-column: 1 / -1 }
