#stencil {
  --ink: #33241a;
  --crust: #b85a14;
  --guide-line: #6d7f92;
  padding: 0 1.5rem 4rem;
  background: #faf4e8;
  color: var(--ink);
}

.how { max-width: 40rem; margin: 0 auto 1.5rem; text-align: center; color: #6f5b49 }

.papers { display: grid; grid-template-columns: minmax(0, 206mm); justify-content: center; gap: 1rem }
.paper { padding: 1rem; background: white; box-shadow: 0 1px 6px rgb(51 36 26 / 0.25) }

header { display: flex; justify-content: space-between; gap: 1rem; padding-bottom: 1mm; font-size: 10pt }
strong { white-space: nowrap }
svg { display: block; width: 100%; height: auto; overflow: hidden; fill: var(--ink) }
text { dominant-baseline: central }
.scale { font-size: 3px }

rect, ellipse, polyline, .seam, .mark, .noon path { fill: none }
rect, line, .seam, .mark { stroke: var(--guide-line); stroke-width: 0.2 }
rect { stroke-width: 0.5 }
.seam { stroke-dasharray: 2 1.5 }
line { stroke-dasharray: 0.3 0.6 }
ellipse, .center, .noon path { stroke: var(--ink); stroke-width: 0.25 }
polyline { stroke: var(--crust); stroke-width: 0.35; stroke-linejoin: round }
marker { fill: var(--crust) }
.drawing { text-anchor: middle; font-weight: 600 }
.noon { font-size: 2.9px }

/* A number only pales the cuts under it, which still have to be pricked. */
circle { fill: white; fill-opacity: 0.4; stroke: var(--ink); stroke-width: 0.12 }

@media screen and (min-width: 56rem) {
  .paired { grid-template-columns: repeat(2, minmax(0, 206mm)) }
}

/* These margins leave 192 × 261 mm, or more, on both A4 and Letter. */
@page stencil { size: portrait; margin: 9mm }

@media print {
  #stencil { page: stencil; padding: 0; background: none }
  .how { display: none }
  .papers { display: block }
  .paper { width: 190mm; margin: 0 auto; padding: 0; box-shadow: none; break-before: page; break-inside: avoid }
}
