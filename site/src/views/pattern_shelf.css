.shelf { display: grid; grid-template-columns: repeat(6, minmax(0, 1fr)); gap: 0.4rem }

.shelf button { display: grid; gap: 0.2rem; padding: 0; font-size: 0.75rem; text-align: center }
.shelf svg { width: 100%; height: auto; transition: scale 0.15s }
.shelf button:hover svg { scale: 1.08 }

ellipse { fill: #e6d5ba }
polyline { fill: none; stroke: #8f4c18; stroke-linecap: round }
