.totals { display: flex; gap: 1.1rem; margin: 0; }
div { display: grid; }
dt { color: var(--muted-foreground); font-size: 0.75rem; }
dd { margin: 0; font-size: 1.1rem; font-weight: 600; font-variant-numeric: tabular-nums; white-space: nowrap; }
