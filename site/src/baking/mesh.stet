// The crust is modeled as a net of small springs, joined in triangles.
import extra/perlin { Noise }
import ../scoring/footprint { Footprint }
import ../scoring/geometry { Point, distance, point }

// The length of a spring, in millimeters.
pub const spacing = 2.5

const row_height = spacing * 0.75.sqrt()

// No loaf is shaped evenly. This is the same for every bake, so that designs can be compared.
const unevenness = Noise { grid_spacing: 45.0, seed: 4, octaves: 4, gain: 0.7 }

// `from` and `to` are nodes. `load` is how much the rise stretches the spring in an uncut loaf.
pub data Spring { from: Int, to: Int, heading: Point, load: F64 }

// The springs are in the order of their `to`, and each comes from an earlier node.
pub data Mesh { nodes: List<Point>, springs: List<Spring> }

pub fn Mesh.over(footprint: Footprint) -> Mesh {
  reach = (footprint.half_width / spacing * 1.5).to_int_clamped()
  var mesh = Mesh { nodes: [], springs: [] }
  var node_at = Map<(Int, Int), Int>()
  for row in -reach..=reach {
    for column in -reach..=reach {
      // The small offsets keep the nodes off the loaf's axes, where many cuts run.
      at = point((F64(column) + F64(row) / 2.0 + 0.23) * spacing, (F64(row) + 0.47) * row_height)
      if footprint.reach(at) > 1.0 { continue }
      node = mesh.nodes.size
      node_at[(row, column)] = node
      mesh.nodes.push(at)
      for neighbor in [(row, column - 1), (row - 1, column), (row - 1, column + 1)] {
        if node_at.get(neighbor) is some(other) { mesh.join(footprint, other, node) }
      }
    }
  }

  mesh
}

fn Mesh.join(edit self, footprint: Footprint, from: Int, to: Int) {
  heading = (@nodes[to] - @nodes[from]) / spacing
  @springs.push(Spring {
    from,
    to,
    heading,
    load: load_at(footprint, @nodes[from].mix(@nodes[to], 0.5), heading),
  })
}

// The crust is tightest on top, and slackens down the sides. Like a sausage, a long loaf is
// stretched more around its middle than along its length.
fn load_at(footprint: Footprint, at: Point, heading: Point) -> F64 {
  height = 1.0 - 0.55 * footprint.reach(at).powi(4)
  slimness = 1.0 - footprint.half_height / footprint.half_width
  girth = 1.0 + 0.3 * slimness * (heading.y * heading.y - heading.x * heading.x)
  height * girth * (1.0 + 0.14 * unevenness.sample(at.x, at.y))
}

pub fn Mesh.middle(self, spring: Int) -> Point {
  @nodes[@springs[spring].from].mix(@nodes[@springs[spring].to], 0.5)
}

// `along` is how many millimeters along a path it meets the spring.
pub data Crossing { spring: Int, along: F64 }

pub fn Mesh.crossings(self, path: [Point]) -> List<Crossing> {
  nearby = @springs_near(path)
  var found = List<Crossing>(), traveled = 0.0
  for i in 1..path.size {
    step = distance(path[i - 1], path[i])
    for spring in nearby {
      (from, to) = (@nodes[@springs[spring].from], @nodes[@springs[spring].to])
      if meeting(path[i - 1], path[i], from, to) is some(fraction) {
        found.push(Crossing { spring, along: traveled + step * fraction })
      }
    }

    traveled += step
  }

  found
}

fn Mesh.springs_near(self, path: [Point]) -> List<Int> {
  var low = path[0], high = path[0]
  for at in path {
    (low, high) = (low.min(at - spacing), high.max(at + spacing))
  }

  var nearby = List<Int>()
  for i, spring in @springs {
    at = @nodes[spring.from]
    if low.x <= at.x <= high.x and low.y <= at.y <= high.y { nearby.push(i) }
  }

  nearby
}

// How far along the first segment the second one crosses it, from 0 to 1.
fn meeting(start: Point, end: Point, from: Point, to: Point) -> F64? {
  span = end - start
  if (span.cross(from - start) > 0.0) == (span.cross(to - start) > 0.0) { return none }
  fraction = (from - start).cross(to - from) / span.cross(to - from)
  if 0.0 <= fraction <= 1.0 { fraction } else { none }
}
