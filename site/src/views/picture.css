.rim-edge, .rim { fill: none; stroke-linejoin: round; }
.rim-edge { stroke: #3b2616; stroke-width: 720; }
.rim { stroke: #5d3e26; stroke-width: 690; }
.felt { fill: var(--felt); stroke: var(--felt); stroke-width: 160; stroke-linejoin: round; }

.nails { fill: #b9b6b0; }
.nails .labeled { fill: #ffe9bd; }

.nails text {
  fill: #f0dcbc;
  font-size: var(--number-size, 108px);
  font-weight: 600;
  text-anchor: middle;
  dominant-baseline: central;
}

/* A little of the felt shows through each thread, so the picture is brightest where they crowd. */
.threads {
  fill: none;
  stroke-opacity: 0.68;
  stroke-width: var(--thread-width, 6);
}

.next-step polyline { fill: none; stroke-width: 28; stroke-linecap: round; stroke-linejoin: round; }
.next-step .tip { fill: white; }

.next-step text {
  fill: var(--felt);
  font-size: 160px;
  font-weight: 700;
  text-anchor: middle;
  dominant-baseline: central;
}
