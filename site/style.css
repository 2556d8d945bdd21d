@import "stet/look";

@palette { color: #b5432f; gray: warm; buttons: ink }

:root {
  --font-heading: "Iowan Old Style", "Palatino Linotype", Palatino, Georgia, "Liberation Serif", serif;
  --paper: light-dark(#faf6ee, #191714);
  --rule: light-dark(#c9c0ae, #575146);
  --blank-tile: light-dark(#d9d2c4, #47423a);
}

html { scrollbar-gutter: stable; background: var(--paper) }
body { background: var(--paper) }
h1, h2, h3 { font-family: var(--font-heading) }

.page {
  display: grid;
  grid-template: "masthead main" auto "spans main" 1fr / 17.5rem minmax(0, 1fr);
  gap: 1rem 2.25rem;
  max-width: 88rem;
  margin-inline: auto;
  padding: 1.25rem clamp(0.75rem, 2vw, 2rem) 3rem;
}

@media (width < 56rem) {
  .page { grid-template: "masthead" "main" "spans" / minmax(0, 1fr) }
}

main { grid-area: main }
.mistake { margin: 0; color: var(--destructive); font-size: 0.8125rem }
[role="tablist"] { gap: clamp(0.6rem, 3vw, 1.75rem) }
[role="tab"] { font: 600 clamp(0.875rem, 3vw, 1.2rem) var(--font-heading) }
[role="tabpanel"] { padding: 0 }

/* Labels wait for the tiles that were in their way to leave. */
[aria-busy="true"] .fades-in { animation: fade-in 0.9s 1.2s backwards }
@keyframes fade-in { from { opacity: 0 } }
