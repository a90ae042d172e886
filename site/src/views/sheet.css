.pattern-sheet { width: min(66rem, 100vw - 1rem); max-width: none; }
h2, p { margin: 0; }
h3 { margin: 1.2rem 0 0.4rem; break-after: avoid; }

.overview {
  display: grid;
  grid-template-columns: minmax(0, 2fr) minmax(0, 3fr);
  align-items: center;
  gap: 1.5rem;
  margin-top: 1rem;
}

.overview > :global(svg) { width: 100%; height: auto; }

ol {
  columns: 14.5rem;
  column-rule: 1px solid var(--border);
  margin: 0;
  padding: 0;
  font-size: 0.8rem;
  font-variant-numeric: tabular-nums;
  list-style: none;
}

li { display: grid; grid-template-columns: auto 1fr; gap: 0 0.5rem; margin: 0; break-inside: avoid; }
li:nth-child(5n) { padding-bottom: 0.5rem; }
li strong { grid-column: 1 / -1; }
h3, li strong, .overview :global(td:first-child) { overflow-wrap: anywhere; white-space: pre-wrap; }
li :global(.ordinal) { min-width: 1.8em; text-align: end; }

@media screen and (max-width: 52rem) {
  .overview { grid-template-columns: minmax(0, 1fr); }
  .buttons { order: 1; flex-basis: 100%; }
  .close { margin-inline-start: auto; }
}

@media print {
  .pattern-sheet { width: auto; }
  .buttons, .close { display: none; }
  ol { columns: 3; font-size: 8.5pt; }
}
