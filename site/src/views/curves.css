.curves { display: grid; margin: -0.3rem -0.4rem 0; padding: 0; list-style: none; outline: none; }
.curves:empty { display: none; }

li {
  display: grid;
  grid-template-columns: 1fr auto auto;
  align-items: center;
  gap: 0 0.4rem;
  margin: 0;
  padding-inline-start: 0.4rem;
  border-radius: var(--radius);
}

li:hover, li.selected { background: var(--paper); }
li.selected { box-shadow: inset 0 0 0 1px var(--primary); }
li small { grid-column: 1 / -1; padding-bottom: 0.3rem; }

.name {
  display: flex;
  align-items: center;
  align-self: stretch;
  justify-content: start;
  gap: 0.5rem;
  background: none;
}

.count { color: var(--muted-foreground); font-size: 0.85rem; }
p { margin: 0; }

.style {
  display: grid;
  gap: 0.5rem;
  padding: 0.65rem 0.75rem;
  border-radius: var(--radius);
  background: var(--paper);
}

h3 { margin: 0; color: var(--muted-foreground); font: 600 0.8rem var(--font-sans); }

.swatches { display: flex; flex-wrap: wrap; align-items: center; gap: 0.45rem; }
.swatches label { margin-inline-start: auto; }

.swatches button {
  width: 1.55rem;
  height: 1.55rem;
  min-height: 0;
  border-radius: 50%;
  box-shadow: inset 0 0 0 1px light-dark(#0003, #fff5);
}

.swatches button[aria-pressed="true"] {
  box-shadow: 0 0 0 2px var(--paper), 0 0 0 4px var(--foreground);
}
