.guide {
  --ink: #33241a;
  --crust: #9a4c14;
  display: grid;
  grid-template-columns: minmax(0, 38rem) minmax(0, 34rem);
  justify-content: center;
  align-items: start;
  gap: 1.5rem 3rem;
  padding: 2.5rem 1.5rem 4rem;
  background: #faf4e8;
  color: var(--ink);
}

header {
  grid-column: 1 / -1;
  display: flex;
  flex-wrap: wrap;
  justify-content: space-between;
  align-items: center;
  gap: 1rem;
  padding-bottom: 1rem;
  border-bottom: 2px solid var(--ink);
}

hgroup { margin-inline-end: auto }
h2 { font-size: 1.9rem }
.summary, .route, figcaption { color: #6f5b49 }

figure { position: sticky; top: 1rem; margin: 0 }
figure svg { display: block; width: 100%; max-height: 84vh }
figcaption { margin-top: 0.75rem; text-align: center }

ellipse { fill: #fffdf8; stroke: #b9a488; stroke-width: 0.6 }
polyline { fill: none; stroke: var(--crust); stroke-linejoin: round; marker-end: url(#arrow) }
line { stroke: var(--ink); stroke-width: 0.3; stroke-dasharray: 0.5 0.4 }
marker { fill: var(--crust) }
text { text-anchor: middle; dominant-baseline: central }
.axes { stroke: #d9cbb5; stroke-width: 0.35; stroke-dasharray: 2 2 }
.hours { font-size: 6px; fill: #6f5b49 }
.label { fill: var(--ink); font-weight: 600 }
.label circle { fill: #fffdf8; stroke: var(--ink); stroke-width: 0.25 }
.label.drawn { fill: white }
.label.drawn circle { fill: var(--ink) }

ol { margin: 0; padding: 0; list-style: none }
li { display: flex; align-items: center; gap: 0.75rem; margin: 0; padding: 0.3rem 0; break-inside: avoid }
li.drawn:not(:first-child) { margin-top: 0.5rem; padding-top: 0.8rem; border-top: 1px solid #d9cbb5 }

.step-number {
  flex: none;
  display: grid;
  place-content: center;
  width: 2.2em;
  height: 2.2em;
  border: 1px solid var(--ink);
  border-radius: 50%;
  font-weight: 600;
  print-color-adjust: exact;
}

.drawn .step-number { background: var(--ink); color: white }

@media screen and (max-width: 56rem) {
  .guide { grid-template-columns: minmax(0, 40rem); padding-inline: 1rem }
  figure { position: static }
}

@media print {
  .guide { display: block; padding: 0; background: none }
  button, label { display: none }
  figure { position: static; margin: 1rem 0 }
  figure svg { max-height: 17cm }
  ol { columns: 2; font-size: 8.5pt }
}
