.examples {
  display: grid;
  grid-template-columns: repeat(6, 1fr);
  gap: 0.4rem;
}

button {
  display: grid;
  gap: 0.2rem;
  min-width: 0;
  padding: 0;
  color: var(--muted-foreground);
  font-size: 0.72rem;
  text-align: center;
}

button :global(svg) { width: 100%; height: auto; transition: scale 120ms; }
button:hover :global(svg) { scale: 1.08; }
path { fill: none; stroke-width: 9; }
