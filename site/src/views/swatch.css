.swatch {
  display: inline-block;
  flex: none;
  width: 0.75em;
  height: 0.75em;
  margin-inline-end: 0.35em;
  border-radius: 2px;
  print-color-adjust: exact;
}
