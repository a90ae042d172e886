.rim-edge, .rim { fill: none; stroke-linejoin: round; }
.rim-edge { stroke: var(--rim-edge); stroke-width: 720; }
.rim { stroke: var(--rim); stroke-width: 690; }
.felt { fill: var(--felt); stroke: var(--felt); stroke-width: 160; stroke-linejoin: round; }
.bare-felt { fill: var(--felt); }

.nails { fill: var(--nail); }
.nails circle { stroke: var(--felt); stroke-width: 18; paint-order: stroke; }
.nails .labeled { fill: var(--numbered-nail); }

.nails text {
  fill: var(--number);
  font-size: var(--number-size, 108px);
  font-weight: 600;
  text-anchor: middle;
  dominant-baseline: central;
}

/* A little of the felt shows through each thread, so the picture is strongest where they crowd. */
.threads {
  fill: none;
  stroke-opacity: 0.68;
  stroke-width: var(--thread-width, 6);
}

.next-step :is(path, polyline) { fill: none; stroke-linecap: round; stroke-linejoin: round; }
.next-step path { stroke-width: 48; }
.next-step polyline { stroke-width: 28; }
.next-step circle { stroke-width: 14; }
.next-step .tip { fill: var(--ink); stroke: var(--felt); }

.next-step text {
  font-size: 160px;
  font-weight: 700;
  text-anchor: middle;
  dominant-baseline: central;
}
