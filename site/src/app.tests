import test_tabs { css, open_tab }
import ./driver { bake_at_once, board_label, cut, is_floury, open_fresh_dough, routes, start_cut }

with test_tabs

test "a cut shows where it's drawn, can be undone and redone, and outlasts a reload" {
  set_time_limit(120s)
  tab = open_fresh_dough()
  expect is_floury(tab, (0, -20)) and not is_floury(tab, (150, -120))
  start_cut(tab, (-50, -20), (50, -20))
  expect not is_floury(tab, (0, -20))
  tab.pointer_up()
  expect not is_floury(tab, (0, -20)) and is_floury(tab, (0, 20))
  tab.click("Undo")
  expect is_floury(tab, (0, -20))
  tab.press("ctrl+shift+z")
  tab.reload()
  expect board_label(tab) == "Floured dough with 1 cut"
  tab.click("Fresh dough")
  expect board_label(tab) == "Floured dough with 0 cuts"
  tab.press("ctrl+z")
  expect board_label(tab) == "Floured dough with 1 cut"
}

test "Undo can't erase what another tab has cut" {
  set_time_limit(120s)
  tab = open_fresh_dough()
  cut(tab, (-50, 0), (50, 0))
  cut(open_tab("/"), (0, -50), (0, 50))
  expect board_label(tab) == "Floured dough with 2 cuts" and tab.is_disabled("Undo")
}

test "a saved design that can't be read gives way to the first pattern" {
  set_time_limit(120s)
  tab = open_fresh_dough()
  tab.store(:local, "design", `{"strokes": [{"trail": []}]}`)
  tab.reload()
  expect board_label(tab) == "Floured dough with 31 cuts"
}

test "a saved stroke that's off the loaf isn't loaded, and isn't lost either" {
  set_time_limit(120s)
  tab = open_fresh_dough()
  tab.store(:local, "design", `{"strokes":[{"trail":[{"x":0,"y":0},{"x":0,"y":900}]}]}`)
  tab.reload()
  expect routes(tab) == ["From the center to 6:00 (9.0 cm out)"]

  off_loaf = `{"strokes":[{"trail":[{"x":1000,"y":1000},{"x":990,"y":900}]}]}`
  tab.store(:local, "design", off_loaf)
  expect routes(tab) == ["From the center to 6:00 (9.0 cm out)"]
  tab.reload()
  expect board_label(tab) == "Floured dough with 31 cuts"
  tab.click("Fresh dough")
  expect tab.stored(:local, "design.unread") == off_loaf
}

test "the dough can still be cut when storage is full" {
  set_time_limit(120s)
  tab = open_fresh_dough()
  tab.set_storage_full(true)
  cut(tab, (-50, 0), (50, 0))
  cut(tab, (-50, 20), (50, 20))
  expect board_label(tab) == "Floured dough with 2 cuts"
}

test "the page fits a phone, before and after baking" {
  set_time_limit(120s)
  tab = open_tab("/")
  tab.resize(360, 740)
  expect not tab.overflows_horizontally(css("html"))
  bake_at_once(tab)
  expect not tab.overflows_horizontally(css("html"))
    and not tab.overflows_horizontally(css(".blooms"))
}
