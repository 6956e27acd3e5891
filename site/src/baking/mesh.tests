import math { pi }
import ../scoring/samples { usual_oval, usual_round }

test "the mesh covers the loaf with equal triangles" {
  footprint = each(usual_round, usual_oval)
  mesh = Mesh.over(footprint)
  covered = F64(mesh.nodes.size) * spacing * row_height
  expect (covered / (pi * footprint.half_width * footprint.half_height)).is_near(1.0, 0.01)
  expect 2.9 < F64(mesh.springs.size) / F64(mesh.nodes.size) < 3.0
  expect mesh.springs.all(
    it => distance(mesh.nodes[it.from], mesh.nodes[it.to]).is_near(2.5, 0.001)
  )
}

// Settling relies on this.
test "the springs are in the order of the nodes that they end at" {
  springs = Mesh.over(each(usual_round, usual_oval)).springs
  expect springs.all(spring => spring.from < spring.to)
  expect every i in 1..springs.size { springs[i - 1].to <= springs[i].to }
}

test "a cut between two rows meets two springs for each node that it passes" {
  mesh = Mesh.over(usual_round)
  crossings = mesh.crossings([point(-25.0, 0.0), point(1.0, 0.0), point(25.0, 0.0)])
  expect crossings.size == 40
  expect crossings.all(it => (mesh.middle(it.spring).x + 25.0 - it.along).abs() < 0.1)
}
