import ./footprint { Footprint }
import ./design { Blade, Shape, Side, Sizes, Spot, Stroke }
import ./geometry { point }
import ./samples { across, line, through }

expect place(point(1.0, -1.0)) == "the center"
expect place(point(0.0, -50.0)) == "12:00 (5.0 cm out)"
expect place(point(-1.0, -50.0)) == "12:00 (5.0 cm out)"
expect place(point(13.0, -48.3)) == "12:30 (5.0 cm out)"
expect place(point(30.0, 30.0)) == "4:30 (4.2 cm out)"
expect place(point(-72.0, 0.0)) == "9:00 (7.2 cm out)"

fn first_step(stroke: Stroke) -> Step { steps(Design { strokes: [stroke] })[0] }

test "a step says where a cut goes and how to hold the blade" {
  step = first_step(across(0, depth: 12, angle: 30))
  expect step.title() == "Line, 12.0 cm"
  expect step.route() == "From 9:00 (6.0 cm out) to 3:00 (6.0 cm out)"
  expect step.grip() == "12 mm deep, blade at 30°, tip away from you"
  expect first_step(across(0, depth: 3)).grip() == "3 mm deep, blade upright"
}

test "a curve is measured along its length" {
  arch = Stroke { trail: [Spot { x: -400, y: 0 }, Spot { x: 0, y: -300 }, Spot { x: 400, y: 0 }] }
  expect first_step(arch).title() == "Line, 10.0 cm, curved"
}

fn grip_toward(to: (Int, Int), flap: Side) -> Text {
  first_step(line((0, 0), to, style: Style { blade: Blade { angle: 45, flap } })).grip()
}

expect grip_toward((0, -50), :left).ends_with("tip to your left")
expect grip_toward((0, 50), :left).ends_with("tip to your right")
expect grip_toward((50, 0), :right).ends_with("tip toward you")

test "the tip points across a line that's dragged there and back, and not along it" {
  tilted = Style { blade: Blade { angle: 30 } }
  expect first_step(through([(-60, 0), (60, 0), (60, 2), (-59, 2)], style: tilted))
    .grip()
    .ends_with("tip away from you")
}

test "a stroke's repeats are numbered before the next stroke" {
  wheat = line((0, 40), (0, -40), style: Style { motif: :wheat, pairs: 3 })
  cuts = cuts_of(Design { strokes: [across(60), wheat, across(-60)] })
  expect [0, 1, 2].map(stroke => numbers_of(cuts, stroke)) == ["Cut 1", "Cuts 2–8", "Cut 9"]
}

test "the same line drawn twice is two steps" {
  expect steps(Design { strokes: [across(0), across(0)] }).map(step => step.number) == [1, 2]
}

test "each drawn line keeps its own path and blade" (
  shape: Shape,
  sizes: Sizes,
  first: Stroke,
  second: Stroke,
) {
  drawn = steps(Design { shape, sizes, strokes: [first, second] }).filter(step => step.cut.is_drawn)
  expect drawn.map(step => step.cut.blade) == [first.style.blade, second.style.blade]
  expect drawn[0].cut.path.map(at => Footprint(shape, sizes).spot_at(at)) == first.trail
  expect drawn[1].cut.path.map(at => Footprint(shape, sizes).spot_at(at)) == second.trail
}

// In tenths of a millimeter, as spots are on a round loaf.
type HalfSpan = Int where 50 <= it <= 700
type Offset = Int where -300 <= it <= 300

// Someone who reads only the words mustn't be sent along a straight line, or to the wrong side.
test "an arch that's 3 mm high or 2.5% longer than its span is curved, and goes by its peak" (
  half_span: HalfSpan,
  y: Offset,
  height: Offset,
) {
  trail = [Spot { x: -half_span, y }, Spot { x: 0, y: y + height }, Spot { x: half_span, y }]
  step = first_step(Stroke { trail })
  [from, peak, to] = step.cut.path.map(place) else panic("an arch has three points")

  // An arch that rises 9 in 40 is just 2.5% longer, and rounding decides whether it's over that.
  if height.abs() < 30 and 40 * height.abs() == 9 * half_span { return }
  is_bowed = height.abs() >= 30 or 40 * height.abs() > 9 * half_span
  expect step.title().ends_with(", curved") == is_bowed
  expect step.route()
    == if is_bowed { "From {from} through {peak} to {to}" } else { "From {from} to {to}" }
}

test "a bow of just 3 mm is curved wherever it lies and however it's turned, and 2.9 mm isn't" {
  height = each(29, 30)
  for y in -100..100 {
    trail = [Spot { x: -600, y }, Spot { x: 400, y: y + height }, Spot { x: 600, y }]
    for step in steps(Design { strokes: [Stroke { trail, style: Style { copies: 7 } }] }) {
      expect step.title().ends_with(", curved") == (height == 30)
    }
  }
}

test "a curve goes through the place halfway along its length, and not through its widest" {
  hook = first_step(through([(-60, 0), (40, 0), (40, 20)]))
  expect hook.route() == "From 9:00 (6.0 cm out) through the center to 4:00 (4.5 cm out)"

  // This one's middle is on the line between its ends, and it's only 0.9% longer than that.
  wave = first_step(through([(-60, 20), (-30, 24), (30, 16), (60, 20)]))
  expect wave.route() == "From 8:30 (6.3 cm out) through 6:00 (2.0 cm out) to 3:30 (6.3 cm out)"
}

test "a line stretches with the loaf, however short that makes it, and keeps its blade" {
  tilted = Style { blade: Blade { depth: 7, angle: 40 } }
  strokes = [line((0, 0), (4, 0), style: tilted), line((0, -50), (0, 50))]
  (shape, loaf, first, second) = each(
    (Shape.round, "Round loaf, 12 × 12 cm", "Line, 0.2 cm", "Line, 6.0 cm"),
    (Shape.oval, "Oval loaf, 36 × 10 cm", "Line, 0.7 cm", "Line, 5.0 cm"),
  )

  design = Design { shape, sizes: Sizes { diameter: 12, length: 36, width: 10 }, strokes }
  expect summary(design, 2) == "{loaf} · Proof: Just right · 2 cuts"
  expect steps(design).map(step => step.title()) == [first, second]
  expect steps(design)[0].grip() == "7 mm deep, blade at 40°, tip away from you"
}
