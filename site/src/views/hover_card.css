/* These are for the floating panel, whose element another file draws. */
:global(.hover-card) {
  display: flex;
  flex-direction: column;
  max-width: none;
  padding: 0;
  border: 1px solid var(--border);
  border-radius: 0.6rem;
  background: var(--popover);
  box-shadow: 0 0.5rem 1.75rem #0003;
  font-size: 0.8125rem;
  overflow-wrap: anywhere;

  /* This has to beat the panel's inline style, which only allows the room beside its anchor. */
  max-height: calc(100dvh - 10px) !important;
}

/* If there's too little room beside its heap or its tile, it slides over that. */
:global(.hover-card[data-side="bottom"]) { translate: 0 min(0px, var(--available-height) - 100%) }

.sheet { display: flex; flex-direction: column; min-height: 0 }

/* The pointer passes through a card, to whatever that covers, unless it's both tall and steady. */
:global(.hover-card) { pointer-events: none }
.tall.steady { pointer-events: auto }

/* This spans the gap between a card and its heap, so that the pointer can cross it. */
.tall.steady::before { content: ""; position: absolute; inset: -6px; z-index: -1 }

#card-frame { overflow: hidden auto; border-radius: 0.6rem }
#card-text { padding: 0.75rem 0.9rem }
@media (any-pointer: coarse) { #card-frame { overscroll-behavior: contain } }

footer {
  display: flex;
  justify-content: space-between;
  padding: 0.2rem 0.3rem;
  border-top: 1px solid var(--border);
}

.more { color: var(--primary-text) }
.spent { visibility: hidden }
