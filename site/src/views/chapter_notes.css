.chapter {
  position: absolute;
  display: flex;
  flex-direction: column;
  gap: 0;
  align-items: stretch;
  justify-content: start;
  min-height: 0;
  padding: 0 0 0 10px;
  border-left: 2px solid var(--rule);
  border-radius: 0;
  color: var(--muted-foreground);
  font-size: 12px;
  line-height: 16px;
  text-align: start;
}

.chapter:hover { border-color: var(--primary-text); background: none }
.chapter:hover strong { color: var(--primary-text) }

strong {
  overflow: hidden;
  color: var(--foreground);
  font: 600 18px / 22px var(--font-heading);
  white-space: nowrap;
  text-overflow: ellipsis;
}

.chapter > strong, small { flex: none }
small { font-size: 11px; line-height: 14px }
.dates { font-size: 10px; letter-spacing: 0.02em; text-transform: uppercase }
.brief { display: flex; gap: 0.5em; align-items: baseline }
.brief strong { font-size: 15px; line-height: 17px }
.reasons { display: -webkit-box; overflow: hidden; -webkit-box-orient: vertical; -webkit-line-clamp: 3 }
