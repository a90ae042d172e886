.template-page { display: block; }
text { fill: black; font-family: sans-serif; text-rendering: geometricPrecision; }

.outline { fill: none; stroke: #aaa; stroke-width: 0.15; }
.cuts { stroke: #555; stroke-width: 0.15; }
.cross, .legend path, .scale { fill: none; stroke: black; stroke-width: 0.2; }
.dots { fill: black; }
.numbers, .caption { text-anchor: middle; }

.legend { font-size: 4px; }
.name { font-weight: 700; }
.caption { font-size: 3.2px; }

@media screen {
  .template-page { width: 100%; height: auto; }
}
