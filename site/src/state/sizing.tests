import json
import test_tabs { BrowserTab, css, open_tab, wait }
import ../driver {
  blade_heading, cut, grips, is_floury, open_design, open_fresh_dough, open_three_cuts, routes,
  set_size, summary, tap, titles, whole_steps,
}
import ../scoring/design { Design, Motif, Shape, Style }
import ../scoring/samples { line, on_round }

with test_tabs

const bring_back = "Bring back my design"

test "a new diameter stretches the cuts, as one step for Undo, and no other entry does anything" {
  set_time_limit(120s)
  tab = open_fresh_dough()
  cut(tab, (-60, 0), (60, 0))
  advice = "Diameter has to be a whole number from 12 to 30 cm."
  for entry in ["25", "11", "31", "22.5", "", "125", "-20"] {
    set_size(tab, "Diameter", entry)
    expect tab.is_visible(advice) == (entry != "25") and tab.value("Diameter") == "25"
    expect summary(tab) == "Round loaf, 25 × 25 cm · Proof: Just right · 1 cut"
    expect titles(tab) == ["Line, 15.0 cm"] and grips(tab) == ["10 mm deep, blade upright"]
    expect routes(tab) == ["From 9:00 (7.5 cm out) to 3:00 (7.5 cm out)"]
  }

  tab.click("Undo")
  expect summary(tab).starts_with("Round loaf, 20 × 20 cm") and titles(tab) == ["Line, 12.0 cm"]
  expect tab.value("Diameter") == "20"
}

test "a design stretches to fit an oval loaf" {
  set_time_limit(120s)
  tab = open_fresh_dough()
  cut(tab, (-50, 0), (50, 0))
  expect not is_floury(tab, (-108, 0))
  tab.click("Oval")
  expect is_floury(tab, (-108, 0))
  expect summary(tab) == "Oval loaf, 26 × 16 cm · Proof: Just right · 1 cut"
  expect titles(tab) == ["Line, 13.0 cm"]
}

test "each shape has its own size, which the classics and a reload leave alone" {
  set_time_limit(120s)
  tab = open_tab("/")
  expect tab.texts(css(".size span")) == ["Diameter", "12 to 30 cm"]
  set_size(tab, "Diameter", "16")
  tab.click("Bâtard")
  expect summary(tab).starts_with("Oval loaf, 26 × 16 cm")
  expect tab.texts(css(".size span")) == ["Length", "20 to 36 cm", "Width", "10 to 20 cm"]

  // Leaving a field enters it too.
  tab.type("Length", "30")
  tab.type("Width", "14")
  tab.click("Cross")
  expect summary(tab).starts_with("Round loaf, 16 × 16 cm") and titles(tab)[0] == "Line, 13.1 cm"
  expect routes(tab)[0] == "From 12:00 (6.6 cm out) to 6:00 (6.6 cm out)"
  expect not tab.is_visible(bring_back)
  tab.reload()
  tab.click("Oval")
  expect summary(tab).starts_with("Oval loaf, 30 × 14 cm")
  expect titles(tab)[..2] == ["Line, 11.5 cm", "Line, 24.6 cm"]
}

test "a size that would regrow a wheat ear past 240 cuts is refused" {
  set_time_limit(120s)

  // Only on a bigger loaf is there room for the last two grains.
  wheat = line((0, 50), (0, -88), style: Style { motif: :wheat, pairs: 2 })
  strokes = List.filled(237, line((-20, 70), (20, 70))) + [wheat]
  tab = open_design(on_round(Design { strokes }, 12))
  full = "Round loaf, 12 × 12 cm · Proof: Just right · 240 cuts"
  expect summary(tab) == full
  tap(tab, (0, 0))
  field = tab.bounding_box("Diameter")
  set_size(tab, "Diameter", "30")
  expect tab.bounding_box("Diameter") == field
  expect tab.is_visible("A loaf has room for 240 cuts. Remove some, or use fewer repeats.")
  expect summary(tab) == full and tab.value("Diameter") == "12" and tab.is_disabled("Undo")
}

test "a full loaf loses no line by shrinking, and reads just as it did once it's back" {
  set_time_limit(120s)
  tab = open_design(on_round(Design {}, 30))
  cut(tab, (0, 0), (6, 0))
  drawn = json.try_decode<Design>(tab.stored(:local, "design") else "") else panic("it's stored")
  more = List.filled_by(239, i => line((i % 100 - 50, i / 4 - 30), (i % 100 - 45, i / 4 - 30)))
  tab.store(:local, "design", json.encode(Design { ..drawn, strokes: drawn.strokes + more }))
  (stored, guide) = (tab.stored(:local, "design"), [summary(tab)] + whole_steps(tab))

  set_size(tab, "Diameter", "12")
  expect titles(tab).size == 240 and titles(tab)[0] == "Line, 0.2 cm"
  tab.click("Oval")
  for (dimension, entry) in [("Length", "20"), ("Width", "10"), ("Length", "26"), ("Width", "16")] {
    set_size(tab, dimension, entry)
    expect titles(tab).size == 240
  }

  tab.click("Round")
  set_size(tab, "Diameter", "30")
  expect tab.stored(:local, "design") == stored and [summary(tab)] + whole_steps(tab) == guide
}

test "deleting a digit of the size doesn't remove the cut that's lit" {
  set_time_limit(120s)
  tab = open_fresh_dough()
  cut(tab, (-60, 0), (60, 0))
  tap(tab, (0, 0))
  for key in ["backspace", "delete"] { tab.press_in("Diameter", key) }
  expect titles(tab) == ["Line, 12.0 cm"]
}

test "a cut stays lit through a new size, and can then be removed" {
  set_time_limit(120s)
  tab = open_three_cuts()
  tap(tab, (0, 0))
  set_size(tab, "Diameter", "25")
  expect blade_heading(tab) == "Cut 2"
  tab.click("Remove")
  expect routes(tab) == [
    "From 10:00 (9.0 cm out) to 2:00 (9.0 cm out)",
    "From 8:00 (9.0 cm out) to 4:00 (9.0 cm out)",
  ]
  for size in [25, 20] {
    tab.click("Undo")
    expect summary(tab) == "Round loaf, {size} × {size} cm · Proof: Just right · 3 cuts"
  }
}

fn open_with_wheat_lit() -> BrowserTab {
  tab = open_tab("/")
  tab.resize(1280, 900)
  tap(tab, (2, 70))
  expect blade_heading(tab) == "Cuts 2–18"
  tab
}

test "two clicks on the diameter's up arrow add two centimeters, with a wheat ear lit" {
  set_time_limit(120s)
  tab = open_with_wheat_lit()
  field = tab.bounding_box("Diameter")
  tab.point_at("Diameter", field.width - 18.0, field.height / 2.0 - 4.0)
  tab.double_click("Diameter")
  expect summary(tab).contains("22 × 22 cm · Proof: Just right")
}

test "a click that enters a typed size isn't lost, and each is a step for Undo" {
  set_time_limit(120s)
  (label, clicked) = each(
    ("Long", "Round loaf, 24 × 24 cm · Proof: Long"),
    ("Oval", "Oval loaf, 26 × 16 cm · Proof: Just right"),
  )

  tab = open_with_wheat_lit()
  tab.type("Diameter", "24")

  // The page has time to redraw while the button is down, as it does under a hand.
  tab.hover(label)
  tab.pointer_down()
  wait(100ms)
  tab.pointer_up()
  expect summary(tab).starts_with(clicked)
  for size in [24, 20] {
    tab.click("Undo")
    expect summary(tab).starts_with("Round loaf, {size} × {size} cm · Proof: Just right")
  }
}

test "no entry for a size moves the loaf's controls or changes anything else, whatever is lit" {
  set_time_limit(300s)
  (shape, dimension, entry, screen) =
    each((Shape.round, "Diameter", "14", (1280, 900)), (Shape.oval, "Length", "22", (360, 740)))

  lines = Motif.all.map(motif => {
    line((-30, 25 * Int(motif) - 25), (30, 25 * Int(motif) - 25), style: Style { motif, pairs: 2 })
  })

  design = Design { shape, strokes: lines }
  tab = open_design(design)
  tab.resize(screen.0, screen.1)
  controls = css(".size input, [aria-label='Loaf'] button, [aria-label='Proof'] button")
  for next in ["Line", "Leaf"] {
    tab.click(next)
    for y in [-25, 0, 25, 70] {
      tap(tab, (-15, if shape == :round { y } else { y * 4 / 5 }))
      expect (blade_heading(tab) == "Your next cut") == (y == 70)
      for typed in [entry, "99", tab.value(dimension)] {
        tab.type(dimension, typed)
        before = tab.bounding_boxes(controls)
        tab.press("enter")
        expect tab.bounding_boxes(controls) == before
      }

      expect tab.stored(:local, "design") == json.encode(design)
    }
  }
}
