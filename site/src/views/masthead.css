.masthead { display: grid; grid-area: masthead; gap: 0.6rem; outline: none }
h1 { margin: 0; font-size: 2rem; line-height: 1.1 }
p { margin: 0 }
.lede { font: 1.2rem / 1.35 var(--font-heading) }
.lede strong { color: var(--primary-text) }
.born, .invitation p { color: var(--muted-foreground); font-size: 0.8125rem }

.invitation {
  display: grid;
  gap: 0.5rem;
  padding: 0.75rem;
  border: 1px solid var(--border);
  border-radius: 0.6rem;
  background: var(--card);
}
