import ../scoring/cuts { cuts_of }
import ../scoring/design { Design, Stroke }
import ../scoring/samples { across, line }
import ./opening { Opening }

// How wide each cut is after a usual rise, if the crust holds.
fn widths(strokes: [Stroke], shape: Shape = :round) -> List<F64> {
  cuts = cuts_of(Design { shape, strokes })
  crust = Crust.scored(shape, cuts)
  List.filled_by(cuts.size, i => {
    sections = Opening.of(crust, i, cuts[i].path, crust.cut_springs[i]).sections
    (sections.map(section => section.gap).max() else 0.0) * crust.tension(1.0)
  })
}

fn worst_strain(strokes: [Stroke]) -> Int {
  Crust.scored(:round, cuts_of(Design { strokes })).strains(1.0).max() else 0
}

test "a deeper cut opens wider" {
  opened = [2, 4, 8, 15].map(depth => widths([across(0, depth: depth)])[0])
  expect opened[0] < 2.0 < opened[1] < opened[2] < opened[3] < 45.0
}

test "a cut opens about as wide whichever way it runs" {
  slanted = line((-42, -43), (42, 43))
  expect (widths([slanted])[0] / widths([across(0)])[0]).is_near(1.0, 0.1)
}

test "any other cut takes some of a cut's rise, and a near one takes more" {
  alone = widths([across(-40)])[0]
  far_apart = widths([across(-40), across(40)])[0]
  close_by = widths([across(-40), across(-30)])[0]
  expect close_by < 0.9 * far_apart and far_apart < 0.9 * alone
}

test "a deep cut keeps the shallow one beside it fine" {
  shallow = across(0, depth: 3)
  expect widths([shallow, across(15)])[0] < widths([shallow])[0] / 2.0
}

test "a second pass through a cut adds nothing, unless it's deeper" {
  once = widths([across(0)])[0]
  expect widths([across(0), across(0)]) == [once, 0.0]
  [first, second] = widths([across(0, depth: 2), across(0)]) else panic("two cuts")
  expect first < 1.0 and second.is_near(once, 0.01)
}

test "a long deep cut brings the strain under the limit, and a scratch doesn't" {
  expect worst_strain([across(0)]) < strain_limit < worst_strain([across(0, depth: 2)])
}

test "an oval loaf opens more along its length than across it" {
  // Both are 8 cm long on the oval.
  lengthwise = widths([line((-31, 0), (31, 0))], shape: :oval)[0]
  crosswise = widths([line((0, -50), (0, 50))], shape: :oval)[0]
  expect lengthwise > 1.1 * crosswise
}
