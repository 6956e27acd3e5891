import test_tabs { BrowserTab, css, open_tab }
import ../driver {
  cut, expect_apart, is_inside, open_design, open_fresh_dough, routes, step_numbers, summary,
  titles, whole_steps,
}
import ../scoring/design { Design }
import ../scoring/samples { crowds, on_oval, on_round }

with test_tabs

test "the guide lists and draws each cut once, in the order that it was made" {
  set_time_limit(120s)
  tab = open_fresh_dough()
  expect tab.is_visible("Each cut that you make will be listed here, in order.")
  expect tab.is_disabled("Print")

  cut(tab, (40, 40), (-40, 40))
  cut(tab, (-70, 0), (70, 0))
  tab.click("Undo")
  cut(tab, (0, -60), (0, 0))
  expect summary(tab) == "Round loaf, 20 × 20 cm · Proof: Just right · 2 cuts"
  expect step_numbers(tab) == ["1", "2"]
  expect titles(tab) == ["Line, 8.0 cm", "Line, 6.0 cm"]
  expect routes(tab)
    == ["From 4:30 (5.7 cm out) to 7:30 (5.7 cm out)", "From 12:00 (6.0 cm out) to the center"]
  expect whole_steps(tab)[1]
    == "2 Line, 6.0 cm · 10 mm deep, blade upright From 12:00 (6.0 cm out) to the center"
  expect tab.attribute(css("#guide polyline:first-of-type"), "points") == "40.0,40.0 -40.0,40.0"
  expect tab.attribute(css("#guide .label", text: "2"), "transform") == "translate(0.0,-60.0)"

  expect tab.is_visible(css("#board"))
  tab.set_printing(true)
  expect tab.is_visible(css("#guide ol")) and not tab.is_visible(css("#board"))
}

test "no number in a classic's diagram hides another" {
  set_time_limit(120s)
  tab = open_tab("/")
  for pattern in ["Window", "Harvest", "Cross", "Laurel", "Swirl", "Bâtard"] {
    tab.click(pattern)
    circles = tab.bounding_boxes(css("#guide .label circle"))
    expect circles.size == whole_steps(tab).size
    if pattern == "Window" { expect tab.count(css("#guide line")) >= 4 }
    expect_apart(circles)
  }
}

test "all 240 numbers can be read in the diagram, whatever the loaf's size" {
  set_time_limit(120s)
  full = Design { strokes: crowds()[2] }
  tab = open_design(each(on_round(full, 12), on_oval(full, 20, 10), on_oval(full, 36, 10)))
  circles = tab.bounding_boxes(css("#guide .label circle"))
  expect circles.size == 240
  expect_apart(circles)

  // They're 12 pixels across on the usual oval.
  frame = tab.bounding_box(css("#guide figure svg"))
  hours = tab.bounding_boxes(css("#guide .hours text"))
  for circle in circles {
    expect circle.width > 11.5 and is_inside(circle, frame)
    expect not hours.any(hour => hour.overlaps(circle))
  }
}

fn reading(tab: BrowserTab, number: Int) -> List<Text> {
  [titles(tab)[number - 1], routes(tab)[number - 1]]
}

test "a gentle bow is called curved, and its route says which way it goes" {
  set_time_limit(120s)
  tab = open_tab("/")
  tab.click("Bâtard")
  expect reading(tab, 1) == [
    "Line, 22.1 cm, curved",
    "From 9:00 (10.9 cm out) through 12:00 (1.8 cm out) to 3:00 (11.0 cm out)",
  ]
  expect reading(tab, 2) == [
    "Stem, 14.4 cm, curved",
    "From 8:00 (8.4 cm out) through 6:00 (3.7 cm out) to 3:30 (7.3 cm out)",
  ]
}

test "a leaf's two edges read differently, and a straight cut has only its ends" {
  set_time_limit(120s)
  tab = open_tab("/")
  tab.click("Window")
  expect reading(tab, 1) == ["Line, 13.6 cm", "From 10:00 (8.2 cm out) to 2:00 (8.2 cm out)"]
  expect [6, 7].map(number => reading(tab, number)[1]) == [
    "From 1:30 (0.9 cm out) through 12:30 (3.2 cm out) to 1:30 (5.1 cm out)",
    "From 1:30 (0.9 cm out) through 2:30 (3.2 cm out) to 1:30 (5.1 cm out)",
  ]
}
