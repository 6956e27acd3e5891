import test_tabs { css }
import ../driver {
  blade_heading, board_label, cut, grips, open_fresh_dough, step_numbers, tap, titles,
}

with test_tabs

test "each slider runs over just the range that README.md gives" {
  set_time_limit(120s)
  tab = open_fresh_dough()
  tab.click("Leaf")
  for (slider, low, high) in [
    ("Depth", 1, 15), ("Angle", 20, 90), ("Veins", 2, 10), ("Copies", 1, 8),
  ] {
    expect tab.attribute(slider, "min") == "{low}" and tab.attribute(slider, "max") == "{high}"
  }
}

test "each cut keeps the blade that it was made with" {
  set_time_limit(120s)
  tab = open_fresh_dough()
  cut(tab, (-50, -30), (50, -30))
  tab.type("Depth", "4")
  tab.type("Angle", "30")
  tab.click("The right")
  cut(tab, (-50, 30), (50, 30))
  expect tab.texts(css("output")) == ["4 mm", "30°", "1 ×"]
  expect tab.attribute(css(".blade-picture g"), "transform") == "rotate(-60) translate(0 4)"
  expect grips(tab) == ["10 mm deep, blade upright", "4 mm deep, blade at 30°, tip toward you"]
}

test "a tapped cut can be repeated, and keeps its place in the order" {
  set_time_limit(120s)
  tab = open_fresh_dough()
  cut(tab, (-40, -30), (40, -30))
  cut(tab, (-50, 30), (50, 30))
  tap(tab, (0, -28))
  tab.click("Wheat ear")
  tab.type("Grains", "2")
  expect blade_heading(tab) == "Cuts 1–5"
  expect titles(tab) == [
    "Stem, 8.0 cm", "Grain, 1.7 cm", "Grain, 1.7 cm", "Grain, 1.4 cm", "Grain, 1.4 cm",
    "Line, 10.0 cm",
  ]
  tab.click("Done")
  expect tab.texts(css("output")) == ["10 mm", "90°", "1 ×"]
  tab.click("Undo")
  expect titles(tab) == ["Line, 8.0 cm", "Line, 10.0 cm"]
}

test "only a line that becomes a leaf or a wheat ear is made shallow" {
  set_time_limit(120s)
  tab = open_fresh_dough()
  cut(tab, (0, 60), (0, -60))
  tap(tab, (0, 0))
  tab.click("Leaf")
  expect tab.value("Depth") == "3" and titles(tab).size == 13
  tab.type("Depth", "9")
  tab.click("Wheat ear")
  expect tab.value("Depth") == "9" and titles(tab).size == 11
  tab.click("Line")
  expect tab.value("Depth") == "9"
  tab.click("Undo")
  expect titles(tab) == ["Line, 12.0 cm"] and grips(tab) == ["10 mm deep, blade upright"]
}

test "removing a cut renumbers the rest, and doing it twice removes no other" {
  set_time_limit(120s)
  tab = open_fresh_dough()
  cut(tab, (-40, -30), (40, -30))
  cut(tab, (-50, 30), (50, 30))
  tap(tab, (0, -30))
  tab.click("Remove")
  tab.press("delete")
  expect step_numbers(tab) == ["1"] and titles(tab) == ["Line, 10.0 cm"]

  // Undo moves the cuts, so it lets go of the one that was chosen.
  tap(tab, (0, 30))
  tab.click("Undo")
  expect blade_heading(tab) == "Your next cut"
}

test "a second pass that lies along the first can be tapped and removed" {
  set_time_limit(120s)
  tab = open_fresh_dough()
  cut(tab, (-60, 0), (60, 0))
  cut(tab, (-40, 0), (40, 0))
  for title in ["Cut 1", "Cut 2", "Cut 1", "Cut 2"] {
    tap(tab, (0, 0))
    expect blade_heading(tab) == title
  }

  tab.click("Remove")
  expect titles(tab) == ["Line, 12.0 cm"]
}

test "a cut that would overcrowd the loaf is refused, with the reason" {
  set_time_limit(120s)
  tab = open_fresh_dough()
  tab.click("Leaf")
  tab.type("Veins", "10")
  tab.type("Copies", "8")
  cut(tab, (0, -10), (0, -80))
  cut(tab, (5, -10), (30, -70))
  expect board_label(tab) == "Floured dough with 184 cuts"
  expect tab.is_visible("A loaf has room for 240 cuts. Remove some, or use fewer repeats.")

  // A slider that's refused goes back to what the cut really has.
  tab.type("Copies", "1")
  cut(tab, (5, -10), (30, -70))
  tap(tab, (30, -70))
  tab.type("Copies", "8")
  expect board_label(tab) == "Floured dough with 207 cuts" and tab.value("Copies") == "1"
}
