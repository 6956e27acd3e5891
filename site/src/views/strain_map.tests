import test_tabs { BrowserTab }
import ../driver { bake_at_once, color_at, cut, open_fresh_dough }

expect springs_by_color([0, 1000, 19_000, 9000], 0.5) == [[1], [], [], [], [3], [], [], [], [], [2]]

// How much redder than blue the mesh is, over a few pixels, since any one may miss its springs.
fn redness(tab: BrowserTab, x: Int, y: Int) -> Int {
  [0, 1, 2, 3, 4].map(step => color_at(tab, (x, y + step))).sum(color => color.r - color.b)
}

test "the mesh is blue where cuts have freed the crust on every side" with test_tabs {
  set_time_limit(120s)
  tab = open_fresh_dough()
  cut(tab, (-80, -8), (80, -8))
  cut(tab, (-80, 8), (80, 8))
  cut(tab, (-8, -80), (-8, 80))
  cut(tab, (8, -80), (8, 80))
  bake_at_once(tab)
  expect redness(tab, 0, -2) > 0
  tab.click("Show the crust's mesh")
  expect redness(tab, 0, -2) < 0
}

test "just before a burst, the mesh is red and the ring is where it will start" with test_tabs {
  set_time_limit(120s)
  tab = open_fresh_dough()
  bake_at_once(tab)
  tab.click("Show the crust's mesh")
  tab.type("Minutes in the oven", "10.5")
  expect redness(tab, -20, 0) > 100

  // The burst starts at (13.7, 2.1), which has spread to (15, 2.3) by now.
  for x in [9, 21] { expect color_at(tab, (x, 2)).b > 220 }
}
