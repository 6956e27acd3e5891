import ../scoring/samples { usual_oval, usual_round }
import ../scoring/geometry { distance, point }

fn settled(mesh: Mesh, stiffness: [F64]) -> List<Point> {
  var shifts = List.filled(mesh.nodes.size, Point.zero())
  expect settle(mesh, stiffness, edit shifts, 500)
  shifts
}

fn slit(mesh: Mesh) -> List<F64> {
  var stiffness = List.filled(mesh.springs.size, 1.0)
  for it in mesh.crossings([point(-40.0, 0.0), point(40.0, 0.0)]) { stiffness[it.spring] = 0.0 }
  stiffness
}

test "an uncut crust doesn't slide" {
  mesh = Mesh.over(usual_round)
  expect settled(mesh, List.filled(mesh.springs.size, 1.0)).all(shift => shift.length() == 0.0)
}

fn node_near(mesh: Mesh, y: F64) -> Int {
  mesh.nodes.find_where(at => distance(at, point(0.0, y)) < 1.2) else panic("no node is there")
}

test "an even crust pulls back alike from both sides of a slit, and less so further off" {
  var mesh = Mesh.over(usual_round)
  for edit spring in mesh.springs { spring.load = 1.0 }
  shifts = settled(mesh, slit(mesh))
  (above, below) = (shifts[node_near(mesh, -1.1)].y, shifts[node_near(mesh, 1.1)].y)
  expect above < -20.0 and (above + below).abs() < 2.0
  expect 0.0 < shifts[node_near(mesh, 70.3)].y < below / 2.0
}

test "a mesh that's still sliding isn't said to be at rest" {
  mesh = Mesh.over(usual_round)
  var shifts = List.filled(mesh.nodes.size, Point.zero())
  expect not settle(mesh, slit(mesh), edit shifts, 16)
}

test "at rest, the forces on every node cancel" {
  mesh = Mesh.over(usual_oval)
  stiffness = slit(mesh)
  shifts = settled(mesh, stiffness)
  var forces = shifts.map(shift => -shift * grip)
  for i, spring in mesh.springs {
    push_of_dough = spring.load * spacing
    extension = push_of_dough + spring.heading.dot(shifts[spring.to] - shifts[spring.from])
    pull = spring.heading * (stiffness[i] * extension - push_of_dough)
    forces[spring.from] += pull
    forces[spring.to] -= pull
  }

  expect forces.all(force => force.length() < 0.01)
}
