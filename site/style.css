@import "stet/look";

@palette { color: #d98a35; gray: warm }

:root {
  --font-heading: "Iowan Old Style", "Palatino Linotype", Palatino, Georgia, serif;
  --gold: #eeb264;
}

h1, h2, p { margin: 0 }
h1, h2 { font-family: var(--font-heading); font-weight: 500; letter-spacing: 0 }

/* The board is as large as the window's height allows, and the panel stands beside it. */
.kitchen {
  display: grid;
  grid-template-columns: minmax(0, max(34rem, (100dvh - 9.5rem) * 1.2)) 23rem;
  grid-template-rows: auto 1fr;
  justify-content: center;
  gap: 0.9rem 1.75rem;
  padding: 1rem 1.5rem 2rem;
  background: #171412;
}

.kitchen > header {
  grid-column: 1 / -1;
  display: flex;
  flex-wrap: wrap;
  align-items: baseline;
  gap: 0.1rem 1.25rem;

  h1 { font-size: 2rem; color: #f7ead6 }
  p { color: var(--muted-foreground) }
}

.stage {
  align-self: start;
  overflow: hidden;
  border-radius: 14px;
  background: #23211f;
}

#board {
  display: block;
  width: 100%;
  height: auto;
  background: #24292c;

  &.cuttable { cursor: crosshair; touch-action: none }
}

.toolbar {
  display: flex;
  flex-wrap: wrap;
  align-items: center;
  gap: 0.25rem;
  min-height: 3.4rem;
  padding: 0.4rem 0.6rem 0.4rem 1rem;

  p { flex: 1 1 14rem; color: var(--gold) }
  .play { min-width: 5.8rem; justify-content: start }
  [type="range"] { flex: 1 1 8rem; width: auto }
  output { min-width: 4rem; text-align: center; font-variant-numeric: tabular-nums }
}

.oven-door { width: 100%; min-height: 2.9rem; border-radius: 14px; font-size: 1.1rem; font-weight: 600 }

.panel { display: flex; flex-direction: column; gap: 0.6rem; min-width: 0; outline: none }

.box {
  display: grid;
  grid-template-columns: minmax(0, 1fr);
  gap: 0.4rem;
  padding: 0.7rem 0.9rem;
  border: 1px solid transparent;
  border-radius: 14px;
  background: #23211f;

  &.editing { border-color: #5aa9f5 }
  header { display: flex; align-items: center; gap: 0.25rem; min-height: 1.9rem }
  h2 { flex: 1; font-size: 1.15rem }
}

.control {
  display: grid;
  grid-template-columns: 3.6rem minmax(0, 1fr) 3.6rem;
  align-items: center;
  gap: 0.4rem;
  min-height: 1.7rem;

  > span { color: var(--muted-foreground) }
  output { text-align: end; font-variant-numeric: tabular-nums }
  .segmented { grid-column: 2 / -1; display: flex; width: 100% }
  .segmented button { flex: 1 1 auto }
  [aria-pressed="true"] { color: var(--gold) }
  &.size { grid-template-columns: minmax(3.6rem, auto) 5rem 1fr }
}

.verdict {
  [role="status"] { min-height: 4.6rem }
  [role="status"] p { color: var(--muted-foreground) }
  h2 { font-size: 1.5rem; color: var(--gold) }
  label { margin: 0.5rem 0 0.1rem }
  &.burst h2 { color: #ff8f70 }
}

.bar {
  height: 0.3rem;
  overflow: hidden;
  border-radius: 1rem;
  background: #3b3631;

  div { height: 100%; background: var(--gold) }
}

.legend {
  display: flex;
  align-items: center;
  gap: 0.6rem;

  div { display: flex; flex: 1; overflow: hidden; border-radius: 1rem }
  div span { flex: 1; height: 0.5rem }
}

.blooms {
  max-height: 19rem;
  --row-background: #23211f;

  th, td { padding-inline: 0.35rem }
  tr > :first-child, th:first-child * { text-align: start; justify-content: start; flex-direction: row }
  small { display: block; color: var(--muted-foreground) }
  [aria-pressed="true"] { color: #7dbdfb }
}

.takeaways { display: flex; gap: 0.6rem; > * { flex: 1 } }

@media (max-width: 56rem) {
  .kitchen { grid-template-columns: minmax(0, 40rem); padding: 0.75rem 0.75rem 2rem }
  .kitchen > header h1 { font-size: 1.6rem }
  .toolbar { justify-content: center; padding-inline: 0.5rem }
  .toolbar p { flex-basis: 100%; text-align: center }
}

/* A swipe on the board is a cut. So a phone on its side needs room beside the board to scroll by. */
@media (pointer: coarse) and (orientation: landscape) {
  .stage { justify-self: center; width: min(100%, (100svh - 1.5rem) * 1.2, 100vw - 7rem) }
}

@media print {
  .kitchen { display: none }
}
