import json
import test_tabs
import ../driver { board_label, drag, drawn_numbers, grips, is_floury, open_fresh_dough, routes, start_drag, titles }
import ../scoring/samples { across }

with test_tabs

// Off the left side, around the loaf over the table, and in from the right.
const detour: List<(Int, Int)> = [(0, 0), (-120, 0), (-120, -120), (120, -120), (120, 0), (40, 0)]

test "a drag that leaves the loaf and comes back is two cuts, and one step for Undo" {
  set_time_limit(120s)
  tab = open_fresh_dough()
  start_drag(tab, detour)
  expect not is_floury(tab, (-45, 0)) and not is_floury(tab, (65, 0)) and is_floury(tab, (20, 0))
  expect is_floury(tab, (0, -92))
  tab.pointer_up()
  expect titles(tab) == ["Line, 9.2 cm", "Line, 5.2 cm"]
  expect routes(tab)
    == ["From the center to 9:00 (9.2 cm out)", "From 3:00 (9.2 cm out) to 3:00 (4.0 cm out)"]
  expect drawn_numbers(tab) == ["1", "2"]
  tab.click("Undo")
  expect board_label(tab) == "Floured dough with 0 cuts"
}

test "each piece of a drag has the same blade and repeats" {
  set_time_limit(120s)
  tab = open_fresh_dough()
  tab.type("Depth", "4")
  tab.type("Copies", "3")
  drag(tab, detour)
  expect drawn_numbers(tab) == ["1", "4"]
  expect grips(tab) == List.filled(6, "4 mm deep, blade upright")
}

test "a drag's pieces are all cut if there's room, and otherwise none is" {
  set_time_limit(120s)
  tab = open_fresh_dough()
  no_room = "A loaf has room for 240 cuts. Remove some, or use fewer repeats."
  tab.store(:local, "design", json.encode(Design { strokes: List.filled(238, across(40)) }))
  drag(tab, detour)
  expect titles(tab)[238..] == ["Line, 9.2 cm", "Line, 5.2 cm"]
  expect not tab.is_visible(no_room)

  tab.store(:local, "design", json.encode(Design { strokes: List.filled(239, across(40)) }))
  drag(tab, detour)
  expect board_label(tab) == "Floured dough with 239 cuts" and tab.is_visible(no_room)
  expect tab.is_disabled("Undo")
}

test "a drag that strays past the top but stays on the loaf is one cut" {
  set_time_limit(120s)
  tab = open_fresh_dough()
  drag(tab, [(-40, 0), (-96, 0), (-90, -33), (-40, -33)])
  expect titles(tab) == ["Line, 12.8 cm, curved"]
}
