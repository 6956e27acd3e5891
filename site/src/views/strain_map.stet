// Draws the crust's mesh over the loaf, with each spring colored by its strain.
import browser
import ../baking/crust { strain_limit }
import ../baking/loaf { moved, stage_at, tension_at }
import ../baking/oven { Bake, rise_at }
import ./marks

// Each of these covers a tenth of the way from slack to the limit.
const colors: List<Literal> = [
  "#3453a8", "#3574c4", "#2f9bcb", "#36b9ad", "#74cf7c", "#c3dd5a", "#f7d445", "#fba238", "#fa682f",
  "#ff2e4c",
]

pub fn draw(pen: CanvasRenderingContext2D, bake: Bake, minute: F64) {
  stage = stage_at(bake, minute)
  tension = tension_at(bake, minute)
  nodes =
    List.filled_by(stage.shifts.size, i => moved(bake.mesh.nodes[i], stage.shifts[i], tension))
  pen.line_width = 0.6
  pen.line_cap = :butt
  for band, springs in springs_by_color(stage.strains, rise_at(bake.design, minute)) {
    pen.begin_path()
    for index in springs {
      spring = bake.mesh.springs[index]
      pen.move_to(nodes[spring.from].x, nodes[spring.from].y)
      pen.line_to(nodes[spring.to].x, nodes[spring.to].y)
    }

    pen.stroke_style = colors[band]
    pen.stroke()
  }

  worst = bake.mesh.springs[stage.strains.find(stage.strains.max() else return) else return]
  marks.draw_ring(pen, nodes[worst.from].mix(nodes[worst.to], 0.5))
}

// Springs that are open or hang loose have no strain, and are left out.
fn springs_by_color(strains: [Int], rise: F64) -> List<List<Int>> {
  var bands = List.filled(colors.size, List<Int>())
  for spring, strain in strains {
    if strain == 0 { continue }
    share_of_limit = F64(strain) * rise / F64(strain_limit)
    bands[(share_of_limit * F64(colors.size)).to_int_clamped(0, colors.size - 1)].push(spring)
  }

  bands
}

pub view Legend() {
  <div class="legend">
    <span>"Slack"</span>
    <div>
      for color in colors { <span style.background-color={color}></span> }
    </div>
    <span>"At the limit"</span>
  </div>
  <p class="muted">"The ring marks the worst spot."</p>
}
