import test_tabs { css, open_tab }
import ../driver { cut, open_fresh_dough }

with test_tabs

test "the guide lists and draws each cut once, in the order that it was made" {
  set_time_limit(120s)
  tab = open_fresh_dough()
  expect tab.is_visible("Each cut that you make will be listed here, in order.")
  expect tab.is_disabled("Print")

  cut(tab, (40, 40), (-40, 40))
  cut(tab, (-70, 0), (70, 0))
  tab.click("Undo")
  cut(tab, (0, -60), (0, 0))
  expect tab.texts(css(".summary")) == ["Round loaf, 20 × 20 cm · Proof: Just right · 2 cuts"]
  expect tab.texts(css(".step-number")) == ["1", "2"]
  expect tab.texts(css("#guide strong")) == ["Line, 8.0 cm", "Line, 6.0 cm"]
  expect tab.texts(css(".route"))
    == ["From 4:30 (5.7 cm out) to 7:30 (5.7 cm out)", "From 12:00 (6.0 cm out) to the center"]
  expect tab.attribute(css("#guide polyline:first-of-type"), "points") == "40.0,40.0 -40.0,40.0"
  expect tab.attribute(css("#guide .label", text: "2"), "transform") == "translate(0.0,-60.0)"

  expect tab.is_visible(css("#board"))
  tab.set_printing(true)
  expect tab.is_visible(css("#guide ol")) and not tab.is_visible(css("#board"))
}

test "no number in a classic's diagram hides another" {
  set_time_limit(120s)
  tab = open_tab("/")
  for pattern in ["Window", "Harvest", "Cross", "Laurel", "Swirl", "Bâtard"] {
    tab.click(pattern)
    circles = tab.bounding_boxes(css("#guide .label circle"))
    expect circles.size == tab.count(css("#guide li"))
    if pattern == "Window" { expect tab.count(css("#guide line")) >= 4 }
    for i, circle in circles {
      // A box takes in the circle's outline, which may touch another's.
      for other in circles[..i] {
        expect (circle.x - other.x).hypot(circle.y - other.y) > 0.95 * circle.width
      }
    }
  }
}
