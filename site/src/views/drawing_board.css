.drawable { cursor: crosshair; touch-action: none; user-select: none; }

polyline, path {
  fill: none;
  stroke: var(--ink);
  stroke-linecap: round;
  stroke-linejoin: round;
  vector-effect: non-scaling-stroke;
}

.stroke { stroke-width: 2.5; }
.guide { stroke-width: 2.5; stroke-dasharray: 4 7; }
.selected-curve { stroke-width: 2.5; }
.edging { stroke: var(--felt); stroke-width: 7; }

.handle {
  fill: var(--felt);
  stroke: var(--ink);
  stroke-width: 2.5;
  vector-effect: non-scaling-stroke;
  cursor: grab;
  outline: none;
}

.handle:hover, .handle:focus-visible {
  fill: var(--ink);
  stroke: var(--felt);
  transform-box: fill-box;
  transform-origin: center;
  scale: 1.5;
}

.invitation { opacity: 0.7; }
.invitation path { stroke-width: 2; stroke-dasharray: 2 9; }
.invitation text { fill: var(--ink); font: italic 250px var(--font-heading); text-anchor: middle; }

@media (max-width: 52rem) {
  .handle { r: 120px; }
}
