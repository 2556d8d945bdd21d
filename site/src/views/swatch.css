.swatch {
  display: inline-block;
  flex: none;
  width: 0.75em;
  height: 0.75em;
  margin-inline-end: 0.35em;
  border-radius: 2px;
  print-color-adjust: exact;
  forced-color-adjust: none;
}

/* A contrast theme may put any color behind it, so it needs an edge. */
@media (forced-colors: active) { .swatch { outline: 1px solid } }
