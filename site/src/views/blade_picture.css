.blade-picture { display: grid; grid-template-columns: 7.5rem 1fr; align-items: center; gap: 0.8rem }

svg { width: 100%; border-radius: 8px; background: #171412 }
p { font-size: 0.85rem; line-height: 1.35; color: var(--muted-foreground) }

.dough { fill: #b79a73 }
.flour { fill: none; stroke: #f7efe0; stroke-width: 1.2 }
.steel { fill: #e8eef2; stroke: #39434a; stroke-width: 0.4 }
.handle { fill: #a9612b }
