import test_tabs { BoundingBox, BrowserTab, css, open_tab }
import ../driver {
  cut, expect_apart, is_inside, open_design, open_fresh_dough, set_size, step_numbers,
}
import ../scoring/design { Design }
import ../scoring/geometry { Point, distance_to_path, point }
import ../scoring/patterns { Pattern }
import ../scoring/samples { crowds, line, on_oval, on_round }

with test_tabs

const switch = css("#guide [role=switch]")

fn on_sheet(number: Int, selector: Str) -> Text { css(".paper:nth-child({number}) {selector}") }

// Where things are on a printed sheet, in millimeters from the corner of its area.
fn printed(tab: BrowserTab, sheet: Int, selector: Str) -> List<BoundingBox> {
  area = tab.bounding_box(on_sheet(sheet, ".area"))
  pixel = 25.4 / 96.0
  tab.bounding_boxes(on_sheet(sheet, selector)).map(box => BoundingBox {
    x: (box.x - area.x) * pixel,
    y: (box.y - area.y) * pixel,
    width: box.width * pixel,
    height: box.height * pixel,
  })
}

fn middle(box: BoundingBox) -> Point { point(box.x + box.width / 2.0, box.y + box.height / 2.0) }

fn is_at(box: BoundingBox, x: F64, y: F64) -> Bool { distance(middle(box), point(x, y)) < 0.2 }

const whole_area = BoundingBox { x: 0.0, y: 0.0, width: 190.0, height: 240.0 }

test "the stencil shows only while its switch is on and there are cuts, and isn't saved" {
  set_time_limit(120s)
  tab = open_fresh_dough()
  expect not tab.is_checked(switch)
  tab.click("Add a full-size stencil (1 sheet)")
  expect tab.count(css(".paper")) == 0
  cut(tab, (-60, 0), (60, 0))
  expect tab.count(css(".paper")) == 1
  expect tab.bounding_box(css(".paper")).y > tab.bounding_box(css("#guide ol")).y

  saved = tab.stored(:local, "design")
  tab.click(switch)
  expect tab.count(css(".paper")) == 0 and tab.stored(:local, "design") == saved
  tab.click(switch)
  tab.reload()
  expect not tab.is_checked(switch) and tab.count(css(".paper")) == 0
}

test "a cut is printed at its true size, on one sheet or across two" {
  set_time_limit(120s)
  tab = open_fresh_dough()
  cut(tab, (-60, 0), (60, 0))
  tab.click(switch)
  tab.set_printing(true)
  expect not tab.is_visible(switch) and tab.is_visible(css("#guide ol"))
  [area] = printed(tab, 1, ".area") else panic("a sheet has one area")
  expect area.width.is_near(190.0, 0.1) and area.height.is_near(240.0, 0.1)
  for (selector, width) in [("polyline", 120.0), ("ellipse", 184.0)] {
    box = printed(tab, 1, selector)[0]
    expect box.width.is_near(width, 0.5) and is_at(box, 95.0, 120.0)
  }

  bar = printed(tab, 1, ".ruler")[0]
  expect bar.width.is_near(50.0, 0.1) and bar.y > 240.0
  expect is_at(printed(tab, 1, ".label circle")[0], 35.0, 120.0)

  tab.set_printing(false)
  set_size(tab, "Diameter", "25")
  expect tab.is_visible("Add a full-size stencil (2 sheets)")
  tab.set_printing(true)
  for (sheet, center) in [(1, 185.0), (2, 5.0)] {
    expect tab.texts(on_sheet(sheet, "header > *"))
      == ["Round loaf, 25 × 25 cm · Proof: Just right · 1 cut", "Sheet {sheet} of 2"]
    stroke = printed(tab, sheet, "polyline")[0]
    expect stroke.width.is_near(150.0, 0.5) and is_at(stroke, center, 120.0)
    expect is_at(printed(tab, sheet, ".center")[0], center, 120.0)
    expect is_at(printed(tab, sheet, ".mark")[0], center, 24.0)
  }
}

test "a turned loaf has 12 o'clock at the right, and isn't mirrored" {
  set_time_limit(120s)

  // This runs from 65 mm toward 3 o'clock to 40 mm toward 12.
  tab = open_design(Design { shape: :oval, strokes: [line((50, 0), (0, -50))] })
  tab.click("Add a full-size stencil (1 sheet)")
  tab.set_printing(true)
  outline = printed(tab, 1, "ellipse")[0]
  expect outline.width.is_near(147.2, 0.5) and outline.height.is_near(239.2, 0.5)
  expect is_at(printed(tab, 1, ".noon text")[0], 95.0 + 73.6 - 6.0, 120.0)
  expect is_at(printed(tab, 1, "polyline")[0], 95.0 + 20.0, 120.0 + 32.5)
  expect is_at(printed(tab, 1, ".label circle")[0], 95.0, 120.0 + 65.0)
}

test "four sheets are in reading order, and have each of the guide's cuts under its number" {
  set_time_limit(120s)
  design = on_round(Pattern.cross.design(), 30)
  tab = open_design(design)
  tab.click("Add a full-size stencil (4 sheets)")
  tab.set_printing(true)
  steps = guide.steps(design)
  for i, (x, y) in [(185.0, 235.0), (5.0, 235.0), (185.0, 5.0), (5.0, 5.0)] {
    expect tab.texts(on_sheet(i + 1, "strong")) == ["Sheet {i + 1} of 4"]
    expect tab.texts(on_sheet(i + 1, ".label")) == step_numbers(tab)
    (strokes, numbers) = (printed(tab, i + 1, "polyline"), printed(tab, i + 1, ".label circle"))
    expect strokes.size == steps.size
    for n, step in steps {
      path = step.cut.path.map(at => at + point(x, y))
      expect distance(middle(strokes[n]), path[0].mix(path[path.size - 1], 0.5)) < 1.5
      expect distance_to_path(path, middle(numbers[n])) < 0.2
    }
  }
}

test "all 240 numbers can be read on the smallest loaves" {
  set_time_limit(120s)
  full = Design { strokes: crowds()[2] }
  tab = open_design(each(on_round(full, 12), on_oval(full, 20, 10)))
  tab.click(switch)
  tab.set_printing(true)
  circles = printed(tab, 1, ".label circle")
  expect circles.size == 240 and circles.all(it => it.width > 5.7 and is_inside(it, whole_area))
  expect_apart(circles)
  expect printed(tab, 1, ".label text").all(digits => digits.width < 5.8)
}

test "the sheets fit a phone" {
  set_time_limit(120s)
  tab = open_tab("/")
  tab.resize(360, 740)
  set_size(tab, "Diameter", "30")
  tab.click(switch)
  expect tab.count(css(".paper")) == 4 and not tab.overflows_horizontally(css("html"))
}
