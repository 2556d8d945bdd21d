.heap {
  position: absolute;
  display: block;
  padding: 0;
  line-height: 1.2;
  text-align: center;
}

.heap strong {
  display: -webkit-box;
  overflow: hidden;
  padding-top: 5px;
  border-top: 1px solid var(--rule);
  font: 600 16px / 18px var(--font-heading);
  white-space: normal;
  overflow-wrap: anywhere;
  -webkit-box-orient: vertical;
  -webkit-line-clamp: 2;
}

.heap small { display: block; margin-top: 2px; color: var(--muted-foreground); font-size: 12px }
.unrecorded strong { color: var(--muted-foreground); font-style: italic; font-weight: 400 }
.heap:hover { background: none }
.heap[aria-describedby] strong { border-color: var(--foreground) }
