.ordinal { color: var(--muted-foreground); }
.detour { font-style: italic; }
