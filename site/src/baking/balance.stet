// Finds where the mesh comes to rest.
//
// An uncut crust just swells with the dough. Where a spring has been weakened, the crust on either
// side pulls back, and slides until the dough's grip holds it. That slackens the crust for some
// way around, which is why a second cut there has less to open it.
import math
import ../scoring/geometry { Point }
import ./mesh { Mesh, spacing }

// Roughly how many millimeters away from a deep cut the crust is slackened.
const slack_reach = 35.0

// How hard the dough holds each node, where a whole spring has a stiffness of 1.
const grip = (spacing / slack_reach).powi(2)

const tolerance = 0.01

// `shifts` has how far each node has slid, for each unit of tension. This improves on the ones that
// it's given, by the method of conjugate gradients, and says whether they came to rest.
pub fn settle(mesh: Mesh, stiffness: [F64], edit shifts: List<Point>, max_steps: Int) -> Bool {
  var response = List.filled(shifts.size, Point.zero())
  _ = resist(mesh, stiffness, shifts, edit response)
  var unbalanced = released_pull(mesh, stiffness)
  for i, force in response { unbalanced[i] -= force }

  var direction = copy unbalanced
  var error = math.sum_of(unbalanced, force => force.length_squared())
  for _ in 0..max_steps {
    if error < tolerance * tolerance { break }
    stride = error / resist(mesh, stiffness, direction, edit response)
    last_error = replace(edit error, 0.0)
    for i in 0..shifts.size {
      shifts[i] += direction[i] * stride
      unbalanced[i] -= response[i] * stride
      error += unbalanced[i].length_squared()
    }

    for i, force in unbalanced { direction[i] = force + direction[i] * (error / last_error) }
  }

  error < tolerance * tolerance
}

// The force on each node that weakened springs no longer hold back.
fn released_pull(mesh: Mesh, stiffness: [F64]) -> List<Point> {
  var forces = List.filled(mesh.nodes.size, Point.zero())
  for i, spring in mesh.springs {
    if stiffness[i] == 1.0 { continue }
    force = spring.heading * ((1.0 - stiffness[i]) * spring.load * spacing)
    forces[spring.to] += force
    forces[spring.from] -= force
  }

  forces
}

// Sets `forces` to what it takes to hold the nodes at these shifts, and returns their dot product.
// Most of a bake is spent here, so it visits each node once, with the springs that end there.
fn resist(mesh: Mesh, stiffness: [F64], shifts: [Point], edit forces: List<Point>) -> F64 {
  var work = 0.0, next = 0
  for node, shift in shifts {
    var total = shift * grip
    var node_work = total.dot(shift)
    while next < mesh.springs.size and mesh.springs[next].to == node {
      spring = mesh.springs[next]
      extension = spring.heading.dot(shift - shifts[spring.from])
      pull = stiffness[next] * extension
      total += spring.heading * pull
      forces[spring.from] -= spring.heading * pull
      node_work += pull * extension
      next += 1
    }

    forces[node] = total
    work += node_work
  }

  work
}
