import test_tabs { css, open_tab }
import ./driver { bake_at_once, board_label, is_floury, open_fresh_dough, start_cut }

with test_tabs

test "a cut shows where it's drawn, can be undone and redone, and outlasts a reload" {
  set_time_limit(120s)
  tab = open_fresh_dough()
  expect is_floury(tab, (0, -20)) and not is_floury(tab, (150, -120))
  start_cut(tab, (-50, -20), (50, -20))
  expect not is_floury(tab, (0, -20))
  tab.pointer_up()
  expect not is_floury(tab, (0, -20)) and is_floury(tab, (0, 20))
  tab.click("Undo")
  expect is_floury(tab, (0, -20))
  tab.press("ctrl+shift+z")
  tab.reload()
  expect board_label(tab) == "Floured dough with 1 cut"
  tab.click("Fresh dough")
  expect board_label(tab) == "Floured dough with 0 cuts"
  tab.press("ctrl+z")
  expect board_label(tab) == "Floured dough with 1 cut"
}

test "the page fits a phone, before and after baking" {
  set_time_limit(120s)
  tab = open_tab("/")
  tab.resize(360, 740)
  expect not tab.overflows_horizontally(css("html"))
  bake_at_once(tab)
  expect not tab.overflows_horizontally(css("html"))
    and not tab.overflows_horizontally(css(".blooms"))
}
