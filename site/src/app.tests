import test_tabs { css, open_tab }
import ./driver { bake_at_once, board_label, cut, finger_down, finger_move, is_floury, open_fresh_dough, point_at, routes, start_cut, titles }

with test_tabs

test "a cut shows where it's drawn, can be undone and redone, and outlasts a reload" {
  set_time_limit(120s)
  tab = open_fresh_dough()
  expect is_floury(tab, (0, -20)) and not is_floury(tab, (150, -120))
  start_cut(tab, (-50, -20), (50, -20))
  expect not is_floury(tab, (0, -20))
  tab.pointer_up()
  expect not is_floury(tab, (0, -20)) and is_floury(tab, (0, 20))
  tab.click("Undo")
  expect is_floury(tab, (0, -20))
  tab.press("ctrl+shift+z")
  tab.reload()
  expect board_label(tab) == "Floured dough with 1 cut"
  tab.click("Fresh dough")
  expect board_label(tab) == "Floured dough with 0 cuts"
  tab.press("ctrl+z")
  expect board_label(tab) == "Floured dough with 1 cut"
}

test "a tap, a miss and a cut that's called off all leave the dough whole" {
  set_time_limit(120s)
  tab = open_fresh_dough()
  cut(tab, (0, 0), (1, 0))
  cut(tab, (-140, -110), (140, -110))
  start_cut(tab, (-50, 0), (50, 0))
  tab.press("escape")
  tab.pointer_up()
  finger_down(tab, 1, (-50, 0))
  finger_move(tab, 1, (50, 0))
  tab.cancel_touch()
  expect board_label(tab) == "Floured dough with 0 cuts" and is_floury(tab, (0, 0))
}

test "a second finger doesn't jog the blade" {
  set_time_limit(120s)
  tab = open_fresh_dough()
  finger_down(tab, 1, (-50, 0))
  finger_down(tab, 2, (0, -50))
  finger_move(tab, 2, (0, -20))
  tab.finger_up(finger: 2)
  finger_move(tab, 1, (50, 0))
  tab.finger_up(finger: 1)
  expect board_label(tab) == "Floured dough with 1 cut"
  expect not is_floury(tab, (0, 0)) and is_floury(tab, (0, -35))
}

test "a resting palm that the browser rejects doesn't lose the cut" {
  set_time_limit(120s)
  tab = open_fresh_dough()
  start_cut(tab, (-50, 0), (50, 0))
  finger_down(tab, 1, (80, 80))
  tab.cancel_touch()
  tab.pointer_up()
  expect board_label(tab) == "Floured dough with 1 cut"
}

test "whatever other pointers do, the cut is the one that the blade's holder draws" {
  set_time_limit(120s)
  tab = open_fresh_dough()
  for (is_moved, is_canceled) in [(false, false), (true, false), (false, true), (true, true)] {
    start_cut(tab, (-50, 0), (0, 0))
    for finger in 1..=2 {
      finger_down(tab, finger, (20 * finger, 40))
      if is_moved { finger_move(tab, finger, (-20 * finger, -40)) }
    }

    if is_canceled {
      tab.cancel_touch()
    } else {
      for finger in 1..=2 { tab.finger_up(finger: finger) }
    }

    point_at(tab, (50, 0))
    tab.pointer_up()
    expect titles(tab) == ["Line, 10.0 cm"]
    tab.click("Undo")
  }
}

test "Undo can't erase what another tab has cut" {
  set_time_limit(120s)
  tab = open_fresh_dough()
  cut(tab, (-50, 0), (50, 0))
  cut(open_tab("/"), (0, -50), (0, 50))
  expect board_label(tab) == "Floured dough with 2 cuts" and tab.is_disabled("Undo")
}

test "a cut can be made, chosen and removed with the keys alone" {
  set_time_limit(120s)
  tab = open_fresh_dough()
  tab.focus(css("#board"))
  for key in ["up", "up", "up", "space", "down", "down", "down"] { tab.press(key) }
  for key in ["left", "left", "left", "left", "space"] { tab.press(key) }
  expect titles(tab) == ["Line, 2.5 cm"]
  expect routes(tab) == ["From 12:00 (1.5 cm out) to 9:00 (2.0 cm out)"]
  for key in ["space", "space", "delete"] { tab.press(key) }
  expect board_label(tab) == "Floured dough with 0 cuts"

  // The mouse takes over from a cut that the keys have left half made.
  for key in ["space", "up", "up"] { tab.press(key) }
  cut(tab, (-50, 40), (50, 40))
  expect titles(tab) == ["Line, 10.0 cm"]
}

test "the keys can make a curve, as the mouse can" {
  set_time_limit(120s)
  tab = open_fresh_dough()
  tab.focus(css("#board"))
  tab.press("space")
  for _ in 0..8 { tab.press("right") }
  for key in ["shift+up", "up", "up", "up", "up", "up", "space"] { tab.press(key) }

  // That's 4 cm and then 3 cm, less the corner, which is rounded off.
  expect titles(tab) == ["Line, 6.8 cm, curved"]
  expect routes(tab) == ["From the center through 3:00 (3.4 cm out) to 2:00 (5.0 cm out)"]
}

test "a cut follows the hand, unless Shift rules it straight" {
  set_time_limit(120s)
  tab = open_fresh_dough()
  for is_ruled in [false, true] {
    if is_ruled { tab.key_down("shift") }
    start_cut(tab, (-40, 0), (0, -30))
    point_at(tab, (40, 0))
    tab.pointer_up()
  }

  expect titles(tab)[0].ends_with("curved") and titles(tab)[1] == "Line, 8.0 cm"
}

test "a saved design that can't be read gives way to the first pattern" {
  set_time_limit(120s)
  tab = open_fresh_dough()
  tab.store(:local, "design", `{"strokes": [{"trail": []}]}`)
  tab.reload()
  expect board_label(tab) == "Floured dough with 31 cuts"
}

test "a saved stroke that's off the loaf isn't loaded, and isn't lost either" {
  set_time_limit(120s)
  tab = open_fresh_dough()
  tab.store(:local, "design", `{"strokes":[{"trail":[{"x":0,"y":0},{"x":0,"y":900}]}]}`)
  tab.reload()
  expect routes(tab) == ["From the center to 6:00 (9.0 cm out)"]

  off_loaf = `{"strokes":[{"trail":[{"x":1000,"y":1000},{"x":990,"y":900}]}]}`
  tab.store(:local, "design", off_loaf)
  expect routes(tab) == ["From the center to 6:00 (9.0 cm out)"]
  tab.reload()
  expect board_label(tab) == "Floured dough with 31 cuts"
  tab.click("Fresh dough")
  expect tab.stored(:local, "design.unread") == off_loaf
}

test "the dough can still be cut when storage is full" {
  set_time_limit(120s)
  tab = open_fresh_dough()
  tab.set_storage_full(true)
  cut(tab, (-50, 0), (50, 0))
  cut(tab, (-50, 20), (50, 20))
  expect board_label(tab) == "Floured dough with 2 cuts"
}

test "the page fits a phone, before and after baking" {
  set_time_limit(120s)
  tab = open_tab("/")
  tab.resize(360, 740)
  expect not tab.overflows_horizontally(css("html"))
  bake_at_once(tab)
  expect not tab.overflows_horizontally(css("html"))
    and not tab.overflows_horizontally(css(".blooms"))
}
