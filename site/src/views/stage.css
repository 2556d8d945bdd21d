#stage { position: relative; contain: inline-size }
svg { display: block; max-width: 100%; overflow: visible }

.guides text {
  fill: var(--muted-foreground);
  font-size: 11px;
  text-anchor: end;
  dominant-baseline: central;
}

.ahead { stroke: var(--muted-foreground); stroke-width: 2.5; stroke-linecap: round; opacity: 0.6 }
