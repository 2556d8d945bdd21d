.names { display: flex; flex-wrap: wrap; gap: 0.4rem; padding-top: 0.75rem }
button { gap: 0; max-width: 100%; height: auto; padding-block: 0.25rem; white-space: normal }
.name { text-align: start; overflow-wrap: anywhere }
small { flex: none; margin-inline-start: 0.5em; color: var(--muted-foreground); font-weight: 400 }

[aria-pressed="true"] {
  border-color: var(--foreground);
  box-shadow: inset 0 0 0 1px var(--foreground);
}
