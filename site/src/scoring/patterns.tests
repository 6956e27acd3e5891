import ./footprint { footprint_of }
import ../baking/oven
import ./design { Angle, Depth, Proof, Shape, Side, Sizes }
import ./guide
import ./limits { check_fit }

test "each pattern fits its loaf, and bakes without bursting" {
  pattern = Pattern.all[each(0..Pattern.all.size)].design()
  baked = oven.bake(pattern)
  expect check_fit(pattern) succeeds
  expect baked.cuts.all(cut => cut.path.all(at => footprint_of(pattern).can_score(at)))
  expect baked.burst is none
}

test "uncut dough and the classics are never the baker's own, on any loaf and at any proof" (
  shape: Shape,
  sizes: Sizes,
  proofing: Proof,
  pattern: Pattern,
) {
  expect not is_own_work(Design { shape, sizes, proofing })
  expect not is_own_work(Design { shape, sizes, proofing, strokes: pattern.strokes() })
}

test "a classic is the baker's own once a cut is added, moved or removed" (
  pattern: Pattern,
  stroke: Stroke,
) {
  var added = pattern.design(), moved = pattern.design(), removed = pattern.design()
  added.add([stroke])
  moved.strokes[0].trail = stroke.trail
  removed.remove(0)
  expect is_own_work(added)
  expect is_own_work(moved) == (stroke.trail != pattern.strokes()[0].trail)
  expect is_own_work(removed) == (pattern != :swirl)  // Swirl has just one line.
}

type Setting =
  | depth(Depth)
  | angle(Angle)
  | flap(Side)
  | motif(Motif)
  | pairs(Pairs)
  | copies(Copies)

fn instructions(design: Design) -> List<Text> {
  guide.steps(design).map(step => "{step.title()}. {step.route()}. {step.grip()}.")
}

test "settings make a classic the baker's own just when the guide then says to cut it otherwise" (
  pattern: Pattern,
  shape: Shape,
  sizes: Sizes,
  settings: List<Setting>,
) {
  set_time_limit(120s)
  classic = Design { shape, sizes, strokes: pattern.strokes() }
  for index in 0..classic.strokes.size {
    var changed = copy classic
    for setting in settings {
      edit style = changed.strokes[index].style
      match setting {
        :depth(depth) => style.blade.depth = depth
        :angle(angle) => style.blade.angle = angle
        :flap(flap) => style.blade.flap = flap
        :motif(motif) => style.motif = motif
        :pairs(pairs) => style.pairs = pairs
        :copies(copies) => style.copies = copies
      }

      expect is_own_work(changed) == (instructions(changed) != instructions(classic))
    }
  }
}
