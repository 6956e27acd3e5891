import ../baking/oven
import ./limits { check_fit }

test "each pattern fits its loaf, and bakes without bursting" {
  pattern = Pattern.all[each(0..Pattern.all.size)].design()
  baked = oven.bake(pattern)
  expect check_fit(pattern) succeeds
  expect baked.cuts.all(cut => cut.path.all(at => pattern.shape.can_score(at)))
  expect baked.burst is none
}
