.picker { position: absolute; inset: 0; outline-offset: 4px; -webkit-tap-highlight-color: transparent }

#picked-week {
  position: absolute;
  aspect-ratio: 1;
  outline: 2px solid var(--foreground);
  pointer-events: none;
  scroll-margin: 1rem;
}

.week-card { display: grid; gap: 0.2rem; max-width: 16rem }
h3, p, ul, li { margin: 0; padding: 0; list-style: none }
h3 { font-size: 1rem }
p { color: var(--muted-foreground); font-size: 0.75rem }
