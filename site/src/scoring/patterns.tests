import ./footprint { footprint_of }
import ../baking/oven
import ./design { Proof, Shape, Sizes }
import ./limits { check_fit }

test "each pattern fits its loaf, and bakes without bursting" {
  pattern = Pattern.all[each(0..Pattern.all.size)].design()
  baked = oven.bake(pattern)
  expect check_fit(pattern) succeeds
  expect baked.cuts.all(cut => cut.path.all(at => footprint_of(pattern).can_score(at)))
  expect baked.burst is none
}

test "uncut dough and the classics are never the baker's own, on any loaf and at any proof" (
  shape: Shape,
  sizes: Sizes,
  proofing: Proof,
  pattern: Pattern,
) {
  expect not is_own_work(Design { shape, sizes, proofing })
  expect not is_own_work(Design { shape, sizes, proofing, strokes: pattern.strokes() })
}

test "a classic is the baker's own once a cut is added, changed or removed" (
  pattern: Pattern,
  stroke: Stroke,
) {
  var added = pattern.design(), changed = pattern.design(), removed = pattern.design()
  added.add([stroke])
  changed.restyle(0, stroke.style)
  removed.remove(0)
  expect is_own_work(added)
  expect is_own_work(changed) == (stroke.style != pattern.strokes()[0].style)
  expect is_own_work(removed) == (pattern != :swirl)  // Swirl has just one line.
}
