.kept {
  max-height: 10rem;
  margin: -0.3rem -0.4rem 0;
  padding: 0;
  overflow-y: auto;
  list-style: none;
  outline: none;
}

li {
  display: grid;
  grid-template-columns: 1fr auto auto;
  align-items: center;
  gap: 0.4rem;
  margin: 0;
  padding-block: 0.2rem;
  padding-inline-start: 0.4rem;
  border-radius: var(--radius);
}

li:hover, li.current { background: var(--paper); }
.open { display: flex; align-items: center; justify-content: start; gap: 0.5rem; background: none; }

svg { width: 2.4rem; height: 2.4rem; }
polyline { fill: none; stroke-width: 200; }
