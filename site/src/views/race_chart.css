.race { display: block; width: 100%; overflow: visible; fill: none }
.axis { stroke: var(--rule) }
text { fill: var(--muted-foreground); font-size: 10px }
circle { fill: var(--popover); stroke: var(--foreground); stroke-width: 1.5 }
.runner { stroke-width: 1.5; stroke-linejoin: round }
.own { stroke-width: 3 }
.forecast { stroke-dasharray: 3 3 }
.tag text { fill: var(--foreground); font-weight: 600; dominant-baseline: central }

.line-key {
  display: flex;
  flex-wrap: wrap;
  gap: 0.1rem 0.8rem;
  padding-bottom: 0.5rem;
  border-bottom: 1px solid var(--border);
  font-size: 0.75rem;
  line-height: 1.25;
}

.line-key div { display: flex; gap: 0.3em; align-items: baseline }
.line-key b { flex: none; font-weight: 600 }
.line-key .own { font-weight: 600 }

.sample {
  flex: none;
  width: 1.1em;
  border-top: 2px solid;
  translate: 0 -0.25em;
  forced-color-adjust: none;
}

.own .sample { border-top-width: 4px }
