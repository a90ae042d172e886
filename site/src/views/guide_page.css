.guide-page { font: 10.5pt / 1.35 sans-serif; }
h3 { margin: 0 0 2mm; color: inherit; font: 700 16pt sans-serif; }
p, ul, li { margin: 0; }
ol { display: grid; gap: 1.5mm; margin: 0; padding-left: 7mm; }
.checks { font-weight: 700; }

.map { display: block; width: 100%; height: 115mm; margin-block: 4mm; }
.map polygon, .map rect { vector-effect: non-scaling-stroke; }
.map polygon { fill: none; stroke: #bbb; stroke-width: 3; }
.map rect { fill: #0000000d; stroke: black; }
.map text { fill: black; font-size: 32px; text-anchor: middle; }

.guide-legend { display: block; width: var(--width); margin-top: 3mm; }

@media screen {
  .map { height: 16rem; }
  .guide-legend { display: none; }
}

@media print {
  .guide-page { width: var(--width); margin: 1mm; }
}
