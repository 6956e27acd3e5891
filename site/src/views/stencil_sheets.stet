// The full-size stencil, whose sheets are printed after the guide. They count in millimeters.
import ../scoring/geometry { distance }
import ../scoring/guide
import ../scoring/labels { Label }
import ../scoring/sheets { Sheet, overlap, sheet_height, sheet_width }
import ../scoring/stencil { Stencil, number_radius, stencil_of }
import ../state/bench
import ./svg { svg_points }

pub view StencilSheets() {
  live plan = stencil_of(bench.design)

  <section id="stencil" class="light" aria-label="Full-size stencil">
    <p class="how">
      "Print at 100%, and check the bar against a ruler. Lay the stencil on the floured loaf with 12:00 on the far side, and prick along each line."
    </p>
    <div class="papers" class.paired={@plan.grid.columns == 2}>
      for sheet in @plan.grid.sheets() { <Paper plan={@plan} sheet={sheet}/> }
    </div>
  </section>
}

view Paper(plan: Stencil, sheet: Sheet) {
  name = "Sheet {sheet.number} of {plan.grid.count()}"

  <div class="paper">
    <header>
      <span>{guide.summary(bench.design, plan.steps.size)}</span>
      <strong>{name}</strong>
    </header>
    <svg
      class="area"
      viewBox="{sheet.left} {sheet.top} {sheet_width} {sheet_height}"
      role="img"
      aria-label="{name} of the stencil"
    >
      <rect x={sheet.left} y={sheet.top} width={sheet_width} height={sheet_height}/>
      for side in [-overlap / 2, overlap / 2] {
        if plan.grid.columns == 2 {
          <path class="seam" d="M {side} {sheet.top} v {sheet_height}"/>
        }
        if plan.grid.rows == 2 {
          <path class="seam" d="M {sheet.left} {side} h {sheet_width}"/>
        }
      }
      <Drawing plan={plan} sheet={sheet}/>
    </svg>
    <svg class="scale" viewBox="0 0 {sheet_width} 6" role="img" aria-label="A 5 cm bar">
      <path class="ruler" d="M 0 2.5 h 50 v 2 h -50 Z"/>
      <text x="52" y="3.5">"5 cm"</text>
      if plan.grid.count() > 1 {
        <text x={sheet_width} y="3.5" text-anchor="end">
          "Trim to the frame, lap over to the dashed line, and match the diamonds."
        </text>
      }
    </svg>
  </div>
}

// The numbers turn with the loaf, so they're upright for the baker.
view Drawing(plan: Stencil, sheet: Sheet) {
  <g class="drawing" transform="rotate({if plan.grid.is_turned { 90 } else { 0 }})">
    <marker
      id="stencil-arrow-{sheet.number}"
      markerUnits="userSpaceOnUse"
      markerWidth="2"
      markerHeight="1.6"
      refX="2"
      refY="0.8"
      orient="auto"
    >
      <path d="M 0 0 L 2 0.8 L 0 1.6 Z"/>
    </marker>
    <ellipse rx={plan.top.x} ry={plan.top.y}/>
    <path class="center" d="M -3 0 H 3 M 0 -3 V 3"/>
    <g class="noon" transform="translate({svg_points([plan.noon])})">
      <path d="M 0 -6 l 1.5 3.5 h -3 Z"/>
      <text>"12:00"</text>
    </g>
    for i, mark in plan.marks key i {
      <path class="mark" d="M {mark.x - 3.0} {mark.y} l 3 -3 l 3 3 l -3 3 Z h 6 m -3 -3 v 6"/>
    }
    for i, label in plan.labels key i { <Leader label={label}/> }
    for step in plan.steps {
      <polyline points={svg_points(step.cut.path)} marker-end="url(#stencil-arrow-{sheet.number})"/>
    }
    for i, step in plan.steps {
      <g class="label" transform="translate({svg_points([plan.labels[i].at])})">
        <circle r={number_radius}/>
        <text font-size={if step.number < 100 { 3.7 } else { 2.7 }}>
          {step.number}
        </text>
      </g>
    }
  </g>
}

// This stops at the number's ring, since it would show through.
view Leader(label: Label) {
  gap = distance(label.at, label.on_cut)

  if gap > number_radius {
    end = label.at.mix(label.on_cut, number_radius / gap)
    <line x1={label.on_cut.x} y1={label.on_cut.y} x2={end.x} y2={end.y}/>
  }
}
