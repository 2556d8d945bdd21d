.spans {
  display: grid;
  grid-area: spans;
  grid-template-columns: repeat(auto-fill, minmax(15rem, 1fr));
  gap: 0.8rem 2rem;
  align-content: start;
  outline: none;
}

header {
  display: flex;
  align-items: end;
  justify-content: space-between;
  margin-bottom: 0.2rem;
  padding-bottom: 0.25rem;
  border-bottom: 1px solid var(--rule);
}

h2 { margin: 0; font-size: 1.05rem }
p { margin: 0; color: var(--muted-foreground); font-size: 0.8125rem; font-style: italic }
ul, li { margin: 0; padding: 0; list-style: none }
li { margin-inline: -0.35rem; border-radius: 0.3rem }
li:hover { background: color-mix(in srgb, var(--blank-tile) 45%, transparent) }

.span {
  display: flex;
  gap: 0.3rem;
  align-items: center;
  width: 100%;
  padding: 0.1rem 0.35rem;
  text-align: start;
}

button.span { padding-block: 0.25rem }
.span :global(svg) { flex: none; width: 0.75rem; color: var(--muted-foreground) }
.name { flex: 1; overflow: hidden; white-space: nowrap; text-overflow: ellipsis }
small { color: var(--muted-foreground); font-variant-numeric: tabular-nums }
