// Steps for page tests, and then the ways to read the page. Places are in millimeters from the
// middle of the loaf.
import json
import test_tabs {
  BoundingBox, BrowserTab, TestColor, TestFile, css, open_blank_tab, open_tab, wait,
}
import ./scoring/design { Design }

pub fn open_fresh_dough() -> BrowserTab {
  tab = open_tab("/")
  tab.resize(1280, 900)
  tab.click("Fresh dough")
  wait(100ms)
  tab
}

// Opens the page with a design that's already stored.
pub fn open_design(design: Design) -> BrowserTab {
  tab = open_blank_tab()
  tab.store(:local, "design", json.encode(design))
  tab.resize(1280, 900)
  tab.visit("/")
  wait(100ms)
  tab
}

pub fn open_three_cuts() -> BrowserTab {
  tab = open_fresh_dough()
  for y in [-40, 0, 40] { cut(tab, (-60, y), (60, y)) }
  tab
}

// The board is 324 mm wide, or more in proportion to a loaf that's over 26 × 20 cm.
fn board_width(tab: BrowserTab) -> F64 {
  [across, down, ..] =
    summary(tab).words().list().filter_map(word => word.to_float()) else panic("it gives the size")
  324.0 * max(1.0, max(across / 26.0, down / 20.0))
}

fn on_screen(tab: BrowserTab, at: (Int, Int)) -> (F64, F64) {
  width = board_width(tab)
  scale = tab.bounding_box(css("#board")).width / width
  ((F64(at.0) + width / 2.0) * scale, (F64(at.1) + width * 135.0 / 324.0) * scale)
}

pub fn point_at(tab: BrowserTab, at: (Int, Int)) {
  (x, y) = on_screen(tab, at)
  tab.point_at(css("#board"), x, y)
}

pub fn finger_down(tab: BrowserTab, finger: Int, at: (Int, Int)) {
  (x, y) = on_screen(tab, at)
  tab.finger_down(css("#board"), x, y, finger: finger)
}

pub fn finger_move(tab: BrowserTab, finger: Int, at: (Int, Int)) {
  (x, y) = on_screen(tab, at)
  tab.finger_move(css("#board"), x, y, finger: finger)
}

pub fn start_cut(tab: BrowserTab, from: (Int, Int), to: (Int, Int)) {
  point_at(tab, from)
  tab.pointer_down()
  point_at(tab, to)
}

pub fn cut(tab: BrowserTab, from: (Int, Int), to: (Int, Int)) {
  start_cut(tab, from, to)
  tab.pointer_up()
}

// Drags through each place in turn, and leaves the blade down.
pub fn start_drag(tab: BrowserTab, places: [(Int, Int)]) {
  start_cut(tab, places[0], places[1])
  for at in places[2..] { point_at(tab, at) }
}

pub fn drag(tab: BrowserTab, places: [(Int, Int)]) {
  start_drag(tab, places)
  tab.pointer_up()
}

pub fn tap(tab: BrowserTab, at: (Int, Int)) { cut(tab, at, at) }

pub fn bake_at_once(tab: BrowserTab) {
  tab.set_reduced_motion(true)
  tab.click("Bake it")
  wait(1s)
}

pub fn color_at(tab: BrowserTab, at: (Int, Int)) -> TestColor {
  wait(100ms)
  (x, y) = on_screen(tab, at)
  tab.color_at(css("#board"), x, y)
}

pub fn is_floury(tab: BrowserTab, at: (Int, Int)) -> Bool { color_at(tab, at).b > 130 }

pub fn is_brown(tab: BrowserTab, at: (Int, Int)) -> Bool {
  wait(100ms)
  is_brown_now(tab, at)
}

// This doesn't give the picture time to catch up.
pub fn is_brown_now(tab: BrowserTab, at: (Int, Int)) -> Bool {
  (x, y) = on_screen(tab, at)
  color = tab.color_at(css("#board"), x, y)
  color.r > 2 * color.b
}

pub fn save_picture(tab: BrowserTab) -> TestFile {
  earlier = tab.downloads().size
  tab.click("Save a picture")

  // Encoding takes real time, which the test's clock skips. Taking a screenshot lets some pass.
  for _ in 0..200 {
    if tab.downloads().size == earlier { tab.screenshot("saving") }
  }

  expect tab.downloads().size == earlier + 1
  tab.downloads()[earlier]
}

pub fn expect_apart(circles: [BoundingBox]) {
  for i, circle in circles {
    // A box takes in the circle's outline, which may touch another's.
    for other in circles[..i] {
      expect (circle.x - other.x).hypot(circle.y - other.y) > 0.95 * circle.width
    }
  }
}

pub fn is_inside(box: BoundingBox, frame: BoundingBox) -> Bool {
  frame.x <= box.x
    and box.x + box.width <= frame.x + frame.width
    and frame.y <= box.y
    and box.y + box.height <= frame.y + frame.height
}

pub fn set_size(tab: BrowserTab, dimension: Str, entry: Str) {
  tab.type(dimension, entry)
  tab.press("enter")
}

fn only_text(tab: BrowserTab, target: Str) -> Text {
  [text] = tab.texts(target) else panic("the page should have just one {target}")
  text
}

// The board and its controls.

pub fn board_label(tab: BrowserTab) -> Text { tab.name_of(css("#board")) }

// This names the cuts that are lit, or is "Your next cut".
pub fn blade_heading(tab: BrowserTab) -> Text { only_text(tab, css("#style-title")) }

// This is the dough's row, or the oven's while the loaf is in it.
pub fn pressed_proof(tab: BrowserTab) -> Text {
  only_text(tab, css("[aria-label=Proof] [aria-pressed=true]"))
}

// The guide. Each list has an item for each cut.

pub fn summary(tab: BrowserTab) -> Text { only_text(tab, css(".summary")) }

pub fn step_numbers(tab: BrowserTab) -> List<Text> { tab.texts(css(".step-number")) }

pub fn titles(tab: BrowserTab) -> List<Text> { tab.texts(css("#guide strong")) }

pub fn grips(tab: BrowserTab) -> List<Text> { tab.texts(css(".grip")) }

pub fn routes(tab: BrowserTab) -> List<Text> { tab.texts(css(".route")) }

// All four of those, as they run together on the page.
pub fn whole_steps(tab: BrowserTab) -> List<Text> { tab.texts(css("#guide li")) }

// This leaves out the repeats.
pub fn drawn_numbers(tab: BrowserTab) -> List<Text> { tab.texts(css(".drawn .step-number")) }

// The oven. Each list is a column of its table.

pub fn verdict_title(tab: BrowserTab) -> Text { only_text(tab, css(".verdict h2")) }

pub fn verdict_detail(tab: BrowserTab) -> Text { only_text(tab, css(".verdict [role=status] p")) }

pub fn worst_strain(tab: BrowserTab) -> Text { only_text(tab, css("#strain strong")) }

pub fn row_names(tab: BrowserTab) -> List<Text> { tab.texts(css(".blooms td button")) }

pub fn widths(tab: BrowserTab) -> List<Text> { tab.texts(css(".blooms td:nth-child(2)")) }

pub fn ears(tab: BrowserTab) -> List<Text> { tab.texts(css(".blooms td:nth-child(3)")) }

pub fn shares(tab: BrowserTab) -> List<Text> { tab.texts(css(".blooms td:nth-child(4)")) }

// The number in a figure such as "30.2 mm" or "83%".
pub fn number_in(figure: Str) -> F64 {
  figure.replace(" mm", "").replace("%", "").to_float() else panic("{figure} isn't a number")
}
