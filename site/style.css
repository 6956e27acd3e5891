@import "stet/look";

@palette { color: #d98a35; gray: warm }

:root {
  --font-heading: "Iowan Old Style", "Palatino Linotype", Palatino, Georgia, serif;
  --gold: #eeb264;
}

h1, h2 { font-weight: 500; letter-spacing: 0 }

/* The board is as large as the window's height allows, and the panel stands beside it. */
.kitchen {
  display: grid;
  grid-template-columns: minmax(0, max(34rem, (100dvh - 9.5rem) * 1.2)) 23rem;
  grid-template-rows: auto 1fr;
  justify-content: center;
  gap: 0.9rem 1.75rem;
  padding: 1rem 1.5rem 2rem;
  background: #171412;
}

.kitchen > header {
  grid-column: 1 / -1;
  display: flex;
  flex-wrap: wrap;
  align-items: baseline;
  gap: 0.1rem 1.25rem;

  h1 { font-size: 2rem; color: #f7ead6 }
  p { color: var(--muted-foreground) }
}

.stage {
  align-self: start;
  overflow: hidden;
  border-radius: 14px;
  background: #23211f;
}

#board {
  display: block;
  width: 100%;
  height: auto;
  background: #24292c;
  cursor: crosshair;
  touch-action: none;
}

.toolbar {
  display: flex;
  flex-wrap: wrap;
  align-items: center;
  gap: 0.25rem;
  min-height: 3.4rem;
  padding: 0.4rem 0.6rem 0.4rem 1rem;

  p { flex: 1 1 14rem; color: var(--gold) }
}

@media (max-width: 56rem) {
  .kitchen { grid-template-columns: minmax(0, 40rem); padding: 0.75rem 0.75rem 2rem }
  .kitchen > header h1 { font-size: 1.6rem }
}

@media print {
  .kitchen { display: none }
}
