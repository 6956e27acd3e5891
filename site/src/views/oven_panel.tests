import test_tabs { css, open_tab, wait }
import ../driver {
  bake_at_once, cut, ears, is_brown, number_in, open_fresh_dough, row_names, save_picture, shares,
  verdict_detail, verdict_title, widths, worst_strain,
}

with test_tabs

test "the table's figures agree with the loaf that's drawn" {
  set_time_limit(120s)
  tab = open_fresh_dough()
  cut(tab, (-80, 0), (80, 0))
  tab.type("Depth", "2")
  cut(tab, (-40, 50), (40, 50))
  bake_at_once(tab)
  expect verdict_title(tab) == "A clean bake"
  expect row_names(tab) == ["Cut 1", "Cut 2"]
  expect not tab.overflows_horizontally(css(".blooms"))
  expect ears(tab) == ["none", "none"]

  half = (number_in(widths(tab)[0]) / 2.0).round().to_int_clamped()
  expect half > 10 and number_in(widths(tab)[1]) < 1.0
  for side in [-1, 1] {
    expect is_brown(tab, (0, side * (half - 2))) and not is_brown(tab, (0, side * (half + 4)))
  }

  percents = shares(tab).map(share => number_in(share))
  expect percents[0] > 97.0 and percents[0] + percents[1] == 100.0

  tab.click("Point out Cut 1")
  expect not is_brown(tab, (0, 0))
  tab.click("Point out Cut 1")
  expect is_brown(tab, (0, 0))
}

test "a tilted blade raises an ear as high as it undercut the crust" {
  set_time_limit(120s)
  tab = open_fresh_dough()

  // At 60°, a blade that goes in 10 mm goes 5 mm sideways.
  tab.type("Angle", "60")
  cut(tab, (-80, 0), (80, 0))
  bake_at_once(tab)
  expect ears(tab) == ["5 mm"]
}

// Second passes.

test "a like second pass leaves the strain and the gash just as one pass made them" {
  set_time_limit(120s)
  tab = open_fresh_dough()
  tab.type("Depth", "8")
  for _ in 0..2 { cut(tab, (-80, 0), (80, 0)) }
  bake_at_once(tab)
  expect worst_strain(tab) == "83%" and widths(tab) == ["30.2 mm", "0.0 mm"]
}

test "a line that's cut there and back is one gash in the table" {
  set_time_limit(120s)
  tab = open_fresh_dough()
  cut(tab, (-60, 0), (60, 0))
  cut(tab, (60, 0), (-60, 0))
  bake_at_once(tab)
  expect widths(tab).map(width => number_in(width).round()) == [37.0, 0.0]
  expect shares(tab) == ["100%", "0%"]
}

test "a deeper second pass takes over a gash, and a cut that crosses it keeps its own" {
  set_time_limit(120s)
  tab = open_fresh_dough()
  cut(tab, (-80, 0), (80, 0))
  for (depth, angle, from, to) in [(6, 45, (-50, -50), (50, 50)), (12, 90, (80, 0), (-80, 0))] {
    tab.type("Depth", "{depth}")
    tab.type("Angle", "{angle}")
    cut(tab, from, to)
  }

  bake_at_once(tab)
  expect verdict_title(tab) == "A clean bake" and worst_strain(tab) == "59%"
  expect widths(tab) == ["0.0 mm", "7.4 mm", "31.7 mm"]
  expect ears(tab) == ["none", "3 mm", "none"]
  expect shares(tab) == ["0%", "17%", "83%"]
}

// Cuts that cross.

test "two mirror images that cross read alike in the table, whichever was drawn first" {
  set_time_limit(120s)
  (y, strain) = each((20, "54%"), (10, "61%"))
  [falling, rising] = [y, -y].map(first => {
    tab = open_fresh_dough()
    for end in [first, -first] { cut(tab, (-80, -end), (80, end)) }
    bake_at_once(tab)
    expect worst_strain(tab) == strain
    millimeters = widths(tab).map(width => number_in(width))
    tab.close()
    millimeters
  }) else panic("there are two orders")

  expect falling[0].is_near(falling[1], 2.0) and rising[0].is_near(rising[1], 2.0)
  expect falling[0].is_near(rising[1], 0.5) and falling[1].is_near(rising[0], 0.5)
}

// These figures are from the oven as it was before cuts that cross shared their gap.
test "Harvest's ear crosses no other cut, so sharing gaps changes neither its width nor the strain" {
  set_time_limit(120s)
  tab = open_tab("/")
  bake_at_once(tab)
  expect worst_strain(tab) == "69%" and widths(tab)[0] == "27.3 mm"
}

// Bursts.

test "an uncut loaf bursts, and its strain nears the limit just before" {
  set_time_limit(120s)
  tab = open_fresh_dough()
  bake_at_once(tab)
  expect verdict_detail(tab)
    .starts_with("It gave way at minute 11, starting from 3:30 (1.4 cm out).")
  expect row_names(tab) == ["Burst"] and shares(tab) == ["100%"]
  expect is_brown(tab, (15, 2))
  tab.type("Minutes in the oven", "10.5")
  wait(1s)
  expect tab.is_visible("Rising") and tab.is_visible("Nothing has opened.")
  expect 95.0 < number_in(worst_strain(tab)) <= 100.0
  expect not is_brown(tab, (15, 2))
}

test "after a long proof, even an uncut loaf has too little rise to burst" {
  set_time_limit(120s)
  tab = open_fresh_dough()
  tab.click("Long")
  bake_at_once(tab)
  expect verdict_title(tab) == "It held, but only just"
}

test "a burst from the end of a short cut has its own width and share, beside the cuts'" {
  set_time_limit(120s)
  tab = open_fresh_dough()
  cut(tab, (-30, 0), (30, 0))
  cut(tab, (0, -30), (0, 30))
  bake_at_once(tab)
  expect verdict_detail(tab)
    .starts_with("It gave way at minute 12, starting from 6:00 (2.9 cm out).")
  expect widths(tab) == ["25.6 mm", "24.6 mm", "22.4 mm"]
  expect shares(tab) == ["26%", "28%", "46%"]
}

// The picture.

test "a picture of the baked loaf can be saved" {
  set_time_limit(300s)
  tab = open_tab("/")
  bake_at_once(tab)
  saved = save_picture(tab)
  expect saved.name == "rye-loaf.png" and saved.body[1..].starts_with("PNG")
  expect saved.body.be32(16) == 1296 and saved.body.be32(20) == 1080
}
