@import "stet/look";

@palette { color: #a8571f; gray: warm }

:root {
  --font-heading: "Iowan Old Style", "Palatino Linotype", Palatino, Georgia, serif;
  --paper: light-dark(#f3ece0, #1c1916);
  --panel: light-dark(#fdfaf4, #25211d);
}

/* The two boards. Ink is what's drawn over the felt, such as the sketch. */
:root, .on-dark {
  --felt: #10121c;
  --ink: white;
  --rim: #5d3e26;
  --rim-edge: #3b2616;
  --nail: #b9b6b0;
  --numbered-nail: #ffe9bd;
  --number: #f0dcbc;
}

.on-pale {
  --felt: #f1dfbb;
  --ink: #10121c;
  --rim: #dcbf8e;
  --rim-edge: #a3814f;
  --nail: #4a4741;
  --numbered-nail: #3b2616;
  --number: #3b2616;
}

body { background: var(--paper); }

.page {
  display: grid;
  grid-template-rows: auto minmax(0, 1fr);
  height: 100dvh;
}

.masthead {
  display: flex;
  flex-wrap: wrap;
  align-items: center;
  gap: 0.5rem 1.5rem;
  padding: 0.6rem 1.25rem;
  border-bottom: 1px solid var(--border);
  background: var(--panel);
}

.masthead hgroup {
  display: flex;
  flex: 1;
  flex-wrap: wrap;
  align-items: baseline;
  gap: 0 1rem;
}

.masthead h1 { margin: 0; font-size: 1.4rem; white-space: nowrap; }
.masthead hgroup p { margin: 0; color: var(--muted-foreground); }

.masthead .extras { --gap: 0; }

.workspace {
  display: grid;
  grid-template-columns: minmax(0, 1fr) 24rem;
  min-height: 0;
  padding: 0;
}

.stage {
  display: flex;
  flex-direction: column;
  gap: 0.6rem;
  min-height: 0;
  padding: 0.75rem 1.25rem;
}

.stage button:not(.ghost) { background: var(--panel); box-shadow: 0 0 0 1px var(--border); }
.stage button:not(.ghost, :disabled):hover { box-shadow: 0 0 0 1px var(--primary); }

.toolbar { --gap: 0.4rem; justify-content: space-between; }
.toolbar .hint { flex: 1; margin: 0; color: var(--muted-foreground); text-align: center; }

/* What's on the easel is the largest square that fits, so the drawing fills its element exactly. */
.easel {
  container-type: size;
  display: grid;
  flex: 1;
  place-items: center;
  min-height: 14rem;
}

.easel > * { width: 100cqmin; }
.board { display: block; height: auto; aspect-ratio: 1; }

.panel {
  display: flex;
  flex-direction: column;
  min-height: 0;
  overflow-y: auto;
  scroll-padding-bottom: 6rem; /* This keeps the focus clear of the footer. */
  border-left: 1px solid var(--border);
  background: var(--panel);
}

.panel > section {
  display: grid;
  gap: 0.65rem;
  padding: 0.85rem 1.25rem;
}

.panel > section + section { border-top: 1px solid var(--border); }
.panel .segmented { display: grid; grid-auto-columns: 1fr; grid-auto-flow: column; width: auto; }

.panel > footer {
  position: sticky;
  bottom: 0;
  margin-top: auto;
  padding: 0.6rem 1.25rem;
  border-top: 1px solid var(--border);
  background: var(--panel);
}

.panel h2 { margin: 0; font-size: 1.05rem; }

@media (max-width: 52rem) {
  :root { --number-size: 140px; --thread-width: 9; }
  .page { display: block; height: auto; }
  .masthead { justify-content: space-between; gap: 0; padding: 0.6rem 0.75rem 0.3rem; }
  .masthead hgroup { flex-basis: 100%; }
  .workspace { display: block; }
  .stage { padding-inline: 0.75rem; }
  .toolbar .hint { order: 1; flex-basis: 100%; }
  .easel { flex: none; height: min(100vw - 1.5rem, 70svh); }
  .panel { border-top: 1px solid var(--border); border-left: 0; }
  .panel > section, .panel > footer { padding-inline: 0.75rem; }
}

/* The template's pages. With no margin, the browser has nowhere to print its own title and date. */
@page template-a4 { size: A4 portrait; margin: 0; }
@page template-letter { size: letter portrait; margin: 0; }

/* An open dialog only covers the page, which could still add sheets of its own, or tint them. */
@media print {
  :root:has(.on-a4) { page: template-a4; }
  :root:has(.on-letter) { page: template-letter; }
  :root:has(.paged-template), body:has(.paged-template) { background: none; }
  .page:has(.paged-template) { height: auto; }
  .page:has(.paged-template) > :not(.paged-template), .paged-template > :not(.papers) { display: none; }
}
