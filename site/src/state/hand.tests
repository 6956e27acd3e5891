import json
import test_tabs { css }
import ../driver {
  board_label, cut, drag, drawn_numbers, finger_down, finger_move, grips, is_floury,
  open_fresh_dough, point_at, routes, start_cut, start_drag, titles,
}
import ../scoring/samples { across }

with test_tabs

// The mouse.

test "a cut follows the hand, unless Shift rules it straight" {
  set_time_limit(120s)
  tab = open_fresh_dough()
  for is_ruled in [false, true] {
    if is_ruled { tab.key_down("shift") }
    start_cut(tab, (-40, 0), (0, -30))
    point_at(tab, (40, 0))
    tab.pointer_up()
  }

  expect titles(tab)[0].ends_with("curved") and titles(tab)[1] == "Line, 8.0 cm"
}

test "a tap, a miss and a cut that's called off all leave the dough whole" {
  set_time_limit(120s)
  tab = open_fresh_dough()
  cut(tab, (0, 0), (1, 0))
  cut(tab, (-140, -110), (140, -110))
  start_cut(tab, (-50, 0), (50, 0))
  tab.press("escape")
  tab.pointer_up()
  finger_down(tab, 1, (-50, 0))
  finger_move(tab, 1, (50, 0))
  tab.cancel_touch()
  expect board_label(tab) == "Floured dough with 0 cuts" and is_floury(tab, (0, 0))
}

// Drags that leave the loaf.

// Off the left side, around the loaf over the table, and in from the right.
const detour: List<(Int, Int)> = [(0, 0), (-120, 0), (-120, -120), (120, -120), (120, 0), (40, 0)]

test "a drag that leaves the loaf and comes back is two cuts, and one step for Undo" {
  set_time_limit(120s)
  tab = open_fresh_dough()
  start_drag(tab, detour)
  expect not is_floury(tab, (-45, 0)) and not is_floury(tab, (65, 0)) and is_floury(tab, (20, 0))
  expect is_floury(tab, (0, -92))
  tab.pointer_up()
  expect titles(tab) == ["Line, 9.2 cm", "Line, 5.2 cm"]
  expect routes(tab)
    == ["From the center to 9:00 (9.2 cm out)", "From 3:00 (9.2 cm out) to 3:00 (4.0 cm out)"]
  expect drawn_numbers(tab) == ["1", "2"]
  tab.click("Undo")
  expect board_label(tab) == "Floured dough with 0 cuts"
}

test "each piece of a drag has the same blade and repeats" {
  set_time_limit(120s)
  tab = open_fresh_dough()
  tab.type("Depth", "4")
  tab.type("Copies", "3")
  drag(tab, detour)
  expect drawn_numbers(tab) == ["1", "4"]
  expect grips(tab) == List.filled(6, "4 mm deep, blade upright")
}

test "a drag's pieces are all cut if there's room, and otherwise none is" {
  set_time_limit(120s)
  tab = open_fresh_dough()
  no_room = "A loaf has room for 240 cuts. Remove some, or use fewer repeats."
  tab.store(:local, "design", json.encode(Design { strokes: List.filled(238, across(40)) }))
  drag(tab, detour)
  expect titles(tab)[238..] == ["Line, 9.2 cm", "Line, 5.2 cm"]
  expect not tab.is_visible(no_room)

  tab.store(:local, "design", json.encode(Design { strokes: List.filled(239, across(40)) }))
  drag(tab, detour)
  expect board_label(tab) == "Floured dough with 239 cuts" and tab.is_visible(no_room)
  expect tab.is_disabled("Undo")
}

test "a drag that strays past the top but stays on the loaf is one cut" {
  set_time_limit(120s)
  tab = open_fresh_dough()
  drag(tab, [(-40, 0), (-96, 0), (-90, -33), (-40, -33)])
  expect titles(tab) == ["Line, 12.8 cm, curved"]
}

// Fingers.

test "a second finger doesn't jog the blade" {
  set_time_limit(120s)
  tab = open_fresh_dough()
  finger_down(tab, 1, (-50, 0))
  finger_down(tab, 2, (0, -50))
  finger_move(tab, 2, (0, -20))
  tab.finger_up(finger: 2)
  finger_move(tab, 1, (50, 0))
  tab.finger_up(finger: 1)
  expect board_label(tab) == "Floured dough with 1 cut"
  expect not is_floury(tab, (0, 0)) and is_floury(tab, (0, -35))
}

test "a resting palm that the browser rejects doesn't lose the cut" {
  set_time_limit(120s)
  tab = open_fresh_dough()
  start_cut(tab, (-50, 0), (50, 0))
  finger_down(tab, 1, (80, 80))
  tab.cancel_touch()
  tab.pointer_up()
  expect board_label(tab) == "Floured dough with 1 cut"
}

test "whatever other pointers do, the cut is the one that the blade's holder draws" {
  set_time_limit(120s)
  tab = open_fresh_dough()
  for (is_moved, is_canceled) in [(false, false), (true, false), (false, true), (true, true)] {
    start_cut(tab, (-50, 0), (0, 0))
    for finger in 1..=2 {
      finger_down(tab, finger, (20 * finger, 40))
      if is_moved { finger_move(tab, finger, (-20 * finger, -40)) }
    }

    if is_canceled {
      tab.cancel_touch()
    } else {
      for finger in 1..=2 { tab.finger_up(finger: finger) }
    }

    point_at(tab, (50, 0))
    tab.pointer_up()
    expect titles(tab) == ["Line, 10.0 cm"]
    tab.click("Undo")
  }
}

// The keys.

test "a cut can be made, chosen and removed with the keys alone" {
  set_time_limit(120s)
  tab = open_fresh_dough()
  tab.focus(css("#board"))
  for key in ["up", "up", "up", "space", "down", "down", "down"] { tab.press(key) }
  for key in ["left", "left", "left", "left", "space"] { tab.press(key) }
  expect titles(tab) == ["Line, 2.5 cm"]
  expect routes(tab) == ["From 12:00 (1.5 cm out) to 9:00 (2.0 cm out)"]
  for key in ["space", "space", "delete"] { tab.press(key) }
  expect board_label(tab) == "Floured dough with 0 cuts"

  // The mouse takes over from a cut that the keys have left half made.
  for key in ["space", "up", "up"] { tab.press(key) }
  cut(tab, (-50, 40), (50, 40))
  expect titles(tab) == ["Line, 10.0 cm"]
}

test "the keys can make a curve, as the mouse can" {
  set_time_limit(120s)
  tab = open_fresh_dough()
  tab.focus(css("#board"))
  tab.press("space")
  for _ in 0..8 { tab.press("right") }
  for key in ["shift+up", "up", "up", "up", "up", "up", "space"] { tab.press(key) }

  // That's 4 cm and then 3 cm, less the corner, which is rounded off.
  expect titles(tab) == ["Line, 6.8 cm, curved"]
  expect routes(tab) == ["From the center through 3:00 (3.4 cm out) to 2:00 (5.0 cm out)"]
}
