.slider {
  display: grid;
  grid-template-columns: 4.6rem minmax(0, 1fr) 4.4rem;
  align-items: center;
  gap: 0.5rem;
}

input { width: 100%; }
.slider input { height: 1.5rem; min-height: 0; }

.reading {
  color: var(--muted-foreground);
  font-variant-numeric: tabular-nums;
  text-align: end;
  white-space: nowrap;
}

.danger { overflow-wrap: anywhere; }

.dot {
  display: inline-block;
  flex: none;
  width: 0.8em;
  height: 0.8em;
  border-radius: 50%;
  box-shadow: inset 0 0 0 1px light-dark(#0004, #fff5);
}
