.sheet { display: flex; flex-direction: column; min-height: 0 }
.solid { pointer-events: auto }

/* This spans the gap between a card and its heap, so that the pointer can cross it. */
.solid::before { content: ""; position: absolute; inset: -6px; z-index: -1 }

#card-frame { overflow: hidden auto; border-radius: 0.6rem }
#card-text { padding: 0.75rem 0.9rem }
@media (any-pointer: coarse) { #card-frame { overscroll-behavior: contain } }

footer {
  display: flex;
  justify-content: space-between;
  padding: 0.2rem 0.3rem;
  border-top: 1px solid var(--border);
}

.more { color: var(--primary-text) }
.spent { visibility: hidden }
