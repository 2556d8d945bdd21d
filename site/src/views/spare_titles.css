.spare-titles {
  margin-bottom: 1rem;
  padding: 0.5rem 0.75rem;
  border: 1px solid var(--border);
  border-radius: 0.6rem;
  background: var(--card);
}

h2 { margin: 0 0 0.3rem; font-size: 1.05rem }
ul { display: flex; flex-wrap: wrap; gap: 0.3rem 1.5rem; margin: 0; padding: 0 }
li { display: flex; gap: 0.5rem; align-items: center; margin: 0 }
.title { font: italic 1rem var(--font-heading); overflow-wrap: anywhere }
button { flex: none }
