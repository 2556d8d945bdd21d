.caption {
  display: flex;
  flex-wrap: wrap;
  gap: 0.5rem 1rem;
  align-items: center;
  justify-content: space-between;
  min-height: 3.25rem;
  padding-block: 0.5rem;
}

p { flex: 1 1 30rem; margin: 0; color: var(--muted-foreground); overflow-wrap: anywhere }
strong { color: var(--foreground); font-weight: 600 }
