import math
import random
import ../scoring/cuts { cuts_of }
import ../scoring/design { Blade, Design, Shape, Sizes, Stroke, Style, Trail }
import ../scoring/geometry { Point, point, turned }
import ../scoring/samples { across, line, through, usual_oval, usual_round }
import ../scoring/tracing { trails_of }
import ./opening { Opening }

// How a cut has opened: its width at even steps along its length, and its area.
data Reading { profile: List<F64>, area: F64 }

fn Reading.widest(self) -> F64 { @profile.max() else 0.0 }

// These are after a usual rise, if the crust holds.
fn readings(strokes: [Stroke], shape: Shape = :round) -> List<Reading> {
  cuts = cuts_of(Design { shape, strokes })
  crust = Crust.scored(Footprint(shape, Sizes {}), cuts)
  tension = crust.tension(1.0)
  List.filled_by(cuts.size, i => {
    opening = Opening.of_cut(crust, i, cuts[i].path)
    profile = opening.sections.map(section => section.gap * tension)
    Reading { profile, area: opening.area * tension }
  })
}

fn widths(strokes: [Stroke], shape: Shape = :round) -> List<F64> {
  readings(strokes, shape: shape).map(reading => reading.widest())
}

// The sections are evenly spaced, so this is in proportion to the area that has opened.
fn total_opening(strokes: [Stroke]) -> F64 {
  math.sum_of(readings(strokes).flat_map(reading => reading.profile), width => width)
}

fn worst_strain(strokes: [Stroke]) -> Int {
  Crust.scored(usual_round, cuts_of(Design { strokes })).strains(1.0).max() else 0
}

// The claims on tearing take these strains on trust.
test "an uncut crust is at its limit where the rise stretches it by 72%" {
  crust = Crust.scored(usual_oval, [])
  rise = each(0.0, 0.5, 1.25)
  for i, strain in crust.strains(rise) {
    stretch = 0.88 * rise * crust.mesh.springs[i].load
    expect (F64(strain) - 10_000.0 * stretch / 0.72).abs() <= 1.0
  }
}

test "beside a cut, a spring's strain follows how far its ends have moved apart" {
  crust = Crust.scored(usual_round, cuts_of(Design { strokes: [line((-30, -10), (40, 25))] }))
  tension = crust.tension(1.0)
  expect 0.5 < tension < 0.88
  for i, strain in crust.strains(1.0) {
    spring = crust.mesh.springs[i]
    along = crust.mesh.nodes[spring.to] - crust.mesh.nodes[spring.from]
    apart = along * spring.load + crust.shifts[spring.to] - crust.shifts[spring.from]
    stretch = if crust.links[i] is :whole { tension * apart.dot(along) / 6.25 } else { 0.0 }
    expect (F64(strain) - 10_000.0 * max(stretch, 0.0) / 0.72).abs() <= 1.01
  }
}

test "a deeper cut opens wider" {
  opened = [2, 4, 8, 15].map(depth => widths([across(0, depth: depth)])[0])
  expect opened[0] < 2.0 < opened[1] < opened[2] < opened[3] < 45.0
}

test "a cut opens about as wide whichever way it runs" {
  slanted = line((-42, -43), (42, 43))
  expect (widths([slanted])[0] / widths([across(0)])[0]).is_near(1.0, 0.1)
}

test "any other cut takes some of a cut's rise, and a near one takes more" {
  alone = widths([across(-40)])[0]
  far_apart = widths([across(-40), across(40)])[0]
  close_by = widths([across(-40), across(-30)])[0]
  expect close_by < 0.9 * far_apart and far_apart < 0.9 * alone
}

test "a deep cut keeps the shallow one beside it fine" {
  shallow = across(0, depth: 3)
  expect widths([shallow, across(15)])[0] < widths([shallow])[0] / 2.0
}

test "a second pass through a cut adds nothing, unless it's deeper" {
  once = widths([across(0)])[0]
  expect widths([across(0), across(0)]) == [once, 0.0]
  [first, second] = widths([across(0, depth: 2), across(0)]) else panic("two cuts")
  expect first < 1.0 and second.is_near(once, 0.01)
}

test "a second pass adds nothing when it's drawn back the other way" {
  (from, to) = each(((-60, 0), (60, 0)), ((-42, -43), (42, 43)), ((10, -70), (-25, 31)))
  [first, second] = widths([line(from, to), line(to, from)]) else panic("two cuts")
  expect first.is_near(widths([line(from, to)])[0], 0.01) and second == 0.0
}

test "a copy that lands on its own line adds nothing" {
  [first, second] = widths([line((-60, 0), (60, 0), style: Style { copies: 2 })]) else panic("two")
  expect first.is_near(widths([across(0)])[0], 0.01) and second == 0.0
}

test "a second pass that's just a millimeter deeper takes over the gash" {
  depth = each(1, 7, 14)
  deeper = line((60, 0), (-60, 0), style: Style { blade: Blade { depth: depth + 1 } })
  [first, second] = widths([across(0, depth: depth), deeper]) else panic("two cuts")
  expect first == 0.0 and second.is_near(widths([deeper])[0], 0.01)
}

// A hand misses each end by a millimeter or so. That frees some slivers of crust, but the two
// passes together still open about as much as one.
test "a gash that's retraced by hand isn't measured twice" {
  set_time_limit(120s)
  (x, y) = each((60, 0), (42, 43), (17, -58))
  (miss, other_miss) = each((0, 1), (1, 1), (-1, 1), (1, 0))
  (first, second) = (line((-x, -y), (x, y)), line((x + miss, y - miss), (other_miss - x, -y)))
  expect 0.95 < total_opening([first, second]) / total_opening([first]) < 1.2
  expect (widths([first, second]).max() else 0.0) > 0.75 * widths([first])[0]
}

// A drag that passes through `at` on this bearing, and bends by `bend` degrees a centimeter.
fn arc(at: Point, degrees: F64, bend: F64, reach: Int, style: Style) -> Stroke {
  track = List.filled_by(2 * reach + 1, i => {
    along = F64(i - reach)
    at + turned(point(along, 0.0), (degrees + bend * along / 20.0).to_radians())
  })

  Stroke { trail: trails_of(usual_round, track)[0], style }
}

test "the order of cuts that cross changes no cut's width or area" {
  set_time_limit(120s)
  var dice = random.new(u64(each(0..24)))
  at = point(dice.float() - 0.5, dice.float() - 0.5) * 50.0
  (depth, bend) = (5 + dice.below(9), F64(dice.below(2)) * 5.0)
  var degrees = 180.0 * dice.float(), strokes = List<Stroke>()
  for _ in 0..2 + dice.below(2) {
    blade = Blade { depth: depth + dice.below(2), angle: 90 - 30 * dice.below(2) }
    strokes.push(arc(at, degrees, bend, 40 + dice.below(20), Style { blade }))
    degrees += 11.0 + 70.0 * dice.float().powi(2)
  }

  (drawn, reversed) = (readings(strokes), readings(strokes.reversed()).reversed())
  for i, reading in drawn {
    expect reading.widest().is_near(reversed[i].widest(), 0.01)
    expect reading.area.is_near(reversed[i].area, 0.01)
  }
}

test "mirror images that cross at the center read alike, at any angle from 10°" {
  set_time_limit(120s)
  style = Style { blade: Blade { depth: each(5, 10, 15) } }
  half_angle = each(5.2, 9.0, 20.0, 30.0, 45.0, 60.0, 75.0, 84.8)
  mirrored = [half_angle, -half_angle].map(degrees => arc(Point.zero(), degrees, 0.0, 80, style))
  [first, second] = widths(mirrored) else panic("two cuts")
  expect first.is_near(second, 2.0)
}

test "a scratch stays fine where it crosses a deep cut" {
  scratch = arc(Point.zero(), each(11.0, 30.0, 90.0), 0.0, 60, Style { blade: Blade { depth: 2 } })
  [deep, fine] = widths([across(0), scratch]) else panic("two cuts")
  expect deep > 30.0 and fine < 1.5
}

test "two cuts that meet at under 10° are one gash there, which is listed under the first" {
  slanted = arc(Point.zero(), 9.5, 0.0, 60, Style {})
  [first, second] = widths(each([across(0), slanted], [slanted, across(0)])) else panic("two cuts")
  expect second < 0.7 * first
}

test "a second pass adds nothing along a curve or a loop, or where another cut crosses it" {
  set_time_limit(120s)
  first = each(
    arc(Point.zero(), 20.0, 10.0, 60, Style {}),
    through([(-60, -20), (40, 30), (40, -30), (-60, 20)]),
  )
  back = Stroke { trail: Trail.of(first.trail.reversed()) else panic("it has two ends") }
  once = widths([first, across(0)])
  twice = widths([first, across(0), each(first, back)])
  expect twice[0].is_near(once[0], 0.01) and twice[1].is_near(once[1], 0.01) and twice[2] == 0.0
}

test "a drag that doubles back cuts the crust as its passes would, one by one" {
  set_time_limit(120s)
  var dice = random.new(u64(each(0..12)))
  (run, climb) = (dice.below(7) - 3, 1 + dice.below(3))
  places = List.filled_by(3 + dice.below(3), i => {
    out = (8 + dice.below(12)) * (if i % 2 == 0 { 1 } else { -1 })
    (run * out + dice.below(3), climb * out)
  })

  style = Style { blade: Blade { depth: 1 + dice.below(15) } }
  passes = List.filled_by(places.size - 1, i => line(places[i], places[i + 1], style: style))
  expect worst_strain([through(places, style: style)]) == worst_strain(passes)
}

test "a long deep cut brings the strain under the limit, and a scratch doesn't" {
  expect worst_strain([across(0)]) < strain_limit < worst_strain([across(0, depth: 2)])
}

test "an oval loaf opens more along its length than across it" {
  // Both are 8 cm long on the oval.
  lengthwise = widths([line((-31, 0), (31, 0))], shape: :oval)[0]
  crosswise = widths([line((0, -50), (0, 50))], shape: :oval)[0]
  expect lengthwise > 1.1 * crosswise
}
