.transport {
  display: grid;
  grid-template-columns: 9.2rem minmax(0, 1fr) auto;
  align-items: center;
  gap: 0.75rem;
  width: min(100%, 44rem);
  margin-inline: auto;
}

.position {
  min-width: 4.6rem;
  color: var(--muted-foreground);
  font-variant-numeric: tabular-nums;
  text-align: end;
}
