// The cutting guide. It and its stencil are all that's printed.
import icons { Icon }
import ../scoring/diagram
import ../scoring/footprint { Footprint }
import ../scoring/guide { Step }
import ../scoring/sheets { grid_for }
import ../state/bench
import ./stencil_sheets { StencilSheets }
import ./svg { svg_points }

pub view GuideSheet() {
  var has_stencil = false
  live steps = guide.steps(bench.design)
  live sheet_count = grid_for(bench.design.shape, bench.design.sizes).count()

  <section id="guide" class="guide light" aria-label="Cutting guide">
    <header>
      <hgroup>
        <h2>"Cutting guide"</h2>
        <p class="summary">{guide.summary(bench.design, @steps.size)}</p>
      </hgroup>
      <label>
        <input type="checkbox" role="switch" checked={edit @has_stencil}/>
        "Add a full-size stencil ({@sheet_count.with_noun("sheet", "sheets")})"
      </label>
      <button disabled={@steps.is_empty()} on.click={Window.print()}>
        <Icon name={icons.printer}/>"Print"
      </button>
    </header>
    <figure>
      <Diagram footprint={bench.footprint} steps={@steps}/>
      <figcaption>
        "Flour the loaf and read it as a clock, with 12 on the far side. Distances are from its center, seen from above. Cut the way that each arrow points. A dark number is a line that you drew, and the light ones after it are its repeats. A dotted line joins a crowded number to its cut."
      </figcaption>
    </figure>
    if @steps.is_empty() {
      <p class="empty">"Each cut that you make will be listed here, in order."</p>
    } else {
      <ol>
        for step in @steps { <Instruction step={step}/> }
      </ol>
    }
  </section>
  if @has_stencil and not @steps.is_empty() { <StencilSheets/> }
}

view Instruction(step: Step) {
  <li class.drawn={step.cut.is_drawn}>
    <span class="step-number">{step.number}</span>
    <div>
      <p><strong>{step.title()}</strong>" · "<span class="grip">{step.grip()}</span></p>
      <p class="route">{step.route()}</p>
    </div>
  </li>
}

// Deeper cuts have thicker lines.
view Diagram(footprint: Footprint, steps: [Step]) {
  live layout = diagram.lay_out(footprint, steps.map(step => step.cut))

  (loaf, room) = (@layout.loaf, @layout.room)
  (right, bottom) = (room.half_width + 12.0, room.half_height + 12.0)

  <svg
    viewBox="{-right} {-bottom} {2.0 * right} {2.0 * bottom}"
    role="img"
    aria-label="The numbered cuts on the loaf"
  >
    <defs>
      <marker
        id="arrow"
        viewBox="0 0 4 4"
        refX="2"
        refY="2"
        markerWidth="4"
        markerHeight="4"
        orient="auto"
      >
        <path d="M 0 0 L 4 2 L 0 4 Z"/>
      </marker>
    </defs>
    <ellipse rx={loaf.half_width} ry={loaf.half_height}/>
    <path
      class="axes"
      d="M {-room.half_width} 0 H {room.half_width} M 0 {-room.half_height} V {room.half_height}"
    />
    <g class="hours">
      <text y={6.0 - bottom}>"12"</text>
      <text x={right - 6.0}>"3"</text>
      <text y={bottom - 6.0}>"6"</text>
      <text x={6.0 - right}>"9"</text>
    </g>
    for i, cut in @layout.cuts key i {
      <polyline points={svg_points(cut.path)} stroke-width={0.35 + 0.07 * F64(cut.blade.depth)}/>
    }
    for i, label in @layout.labels key i {
      if label.at != label.on_cut {
        <line x1={label.on_cut.x} y1={label.on_cut.y} x2={label.at.x} y2={label.at.y}/>
      }
    }
    for i, step in steps {
      <g
        class="label"
        class.drawn={step.cut.is_drawn}
        transform="translate({svg_points([@layout.labels[i].at])})"
      >
        <circle r={@layout.radius}/>
        <text font-size={@layout.radius * (if step.number < 100 { 1.3 } else { 1.0 })}>
          {step.number}
        </text>
      </g>
    }
  </svg>
}
