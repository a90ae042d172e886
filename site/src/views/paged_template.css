h2, p { margin: 0; }

@media screen {
  .paged-template { width: min(52rem, 100vw - 1rem); max-width: none; }
  .choices { margin-block: 0.75rem 1rem; }
  .papers { display: grid; grid-template-columns: repeat(auto-fill, minmax(14rem, 1fr)); gap: 1rem; }
  .paper { padding: 0.7rem; background: white; color: black; box-shadow: 0 0 0 1px var(--border); }
  .first { grid-column: 1 / -1; padding: 1.25rem; }
}

@media print {
  .paged-template { width: auto; margin: 0; padding: 0; border: 0; animation: none; transition: none; }

  /* The other two edges are left to the picture's size, so that rounding can't spill a page. */
  .paper { padding: 10mm 0 0 10mm; color: black; break-inside: avoid; }
  .paper + .paper { break-before: page; }
}
