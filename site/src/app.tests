import test_tabs { css, open_tab, wait }
import ./driver {
  bake_at_once, board_label, is_floury, open_fresh_dough, start_cut, tap, verdict_title,
  whole_steps, widths, worst_strain,
}

with test_tabs

test "README.md's first loaf gives the figures and the guide that it shows" {
  set_time_limit(120s)
  tab = open_fresh_dough()
  tab.set_frame_rate(2)
  tap(tab, (0, 0))
  for (arrow, presses) in [("left", 16), ("right", 32)] {
    for _ in 0..presses { tab.press(arrow) }
    tab.press("enter")
  }

  tab.click("Bake it")
  wait(8s)
  expect tab.value("Minutes in the oven") == "40"
  expect verdict_title(tab) == "A clean bake" and worst_strain(tab) == "72%"
  expect widths(tab) == ["33.4 mm"] and tab.is_enabled("Print")
  tab.set_printing(true)
  expect whole_steps(tab)
    == ["1 Line, 16.0 cm · 10 mm deep, blade upright From 9:00 (8.0 cm out) to 3:00 (8.0 cm out)"]
}

test "a cut shows where it's drawn, can be undone and redone, and outlasts a reload" {
  set_time_limit(120s)
  tab = open_fresh_dough()
  expect is_floury(tab, (0, -20)) and not is_floury(tab, (150, -120))
  start_cut(tab, (-50, -20), (50, -20))
  expect not is_floury(tab, (0, -20))
  tab.pointer_up()
  expect not is_floury(tab, (0, -20)) and is_floury(tab, (0, 20))
  tab.click("Undo")
  expect is_floury(tab, (0, -20))
  tab.press("ctrl+shift+z")
  tab.reload()
  expect board_label(tab) == "Floured dough with 1 cut"
  tab.click("Fresh dough")
  expect board_label(tab) == "Floured dough with 0 cuts"
  tab.press("ctrl+z")
  expect board_label(tab) == "Floured dough with 1 cut"
}

test "the page fits a phone, before and after baking" {
  set_time_limit(120s)
  tab = open_tab("/")
  tab.resize(360, 740)
  expect not tab.overflows_horizontally(css("html"))
  bake_at_once(tab)
  expect not tab.overflows_horizontally(css("html"))
    and not tab.overflows_horizontally(css(".blooms"))
}
