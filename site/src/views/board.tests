import test_tabs { BoundingBox, BrowserTab, css, open_blank_tab, wait }
import ../driver {
  bake_at_once, cut, finger_down, finger_move, is_brown, is_floury, is_inside, number_in,
  open_design, start_cut, tap, titles, widths,
}
import ../scoring/design { Design }
import ../scoring/samples { on_oval, on_round }

with test_tabs

test "a big loaf is whole on the board, and is cut and measured in its own millimeters" {
  set_time_limit(120s)
  (design, right, bottom) =
    each((on_round(Design {}, 30), 150, 150), (on_oval(Design {}, 36, 20), 180, 100))
  tab = open_design(design)
  expect is_floury(tab, (-right * 3 / 4, 0)) and is_floury(tab, (0, -bottom * 3 / 4))
  expect not is_floury(tab, (-right - 5, 0)) and not is_floury(tab, (0, -bottom - 5))

  // The preview is under the hand, and so is the cut.
  start_cut(tab, (-120, -30), (120, -30))
  expect not is_floury(tab, (0, -30))
  tab.pointer_up()
  expect not is_floury(tab, (0, -30)) and titles(tab) == ["Line, 24.0 cm"]
  tap(tab, (110, -30))
  tab.click("Remove")

  cut(tab, (-120, 0), (120, 0))
  bake_at_once(tab)
  half = (number_in(widths(tab)[0]) / 2.0).round().to_int_clamped()
  expect half > 17 and is_brown(tab, (0, half - 3)) and not is_brown(tab, (0, half + 5))

  // The baked loaf's sides are brown, and there's board beyond them. Save a picture saves all this.
  for side in [-1, 1] {
    expect is_brown(tab, (side * right, 0)) and not is_brown(tab, (side * (right + 35), 0))
    expect not is_brown(tab, (0, side * (bottom + 45)))
  }

  tab.click("Point out Cut 1")
  expect not is_brown(tab, (100, 0)) and is_brown(tab, (100, 6))
}

fn open_touch_screen(width: Int, height: Int) -> BrowserTab {
  tab = open_blank_tab()
  tab.add_touch_screen()
  tab.resize(width, height)
  tab.visit("/")
  wait(100ms)
  tab
}

test "on a small phone held sideways, a swipe beside the board scrolls, and one on the dough cuts" {
  set_time_limit(120s)
  (width, height) = each((667, 375), (640, 360))
  tab = open_touch_screen(width, height)
  screen = BoundingBox { x: 0.0, y: 0.0, width: F64(width), height: F64(height) }
  expect tab.bounding_box(css("#board")).height <= screen.height
  expect not is_inside(tab.bounding_box("Bake it"), screen)
  for x in [40.0, screen.width - 60.0] {
    top = tab.bounding_box(css(".kitchen")).y
    tab.finger_down(css(".kitchen"), x, 280.0 - top)
    tab.finger_move(css(".kitchen"), x, 140.0 - top)
    tab.finger_up()
  }

  expect is_inside(tab.bounding_box("Bake it"), screen) and titles(tab).size == 31
  finger_down(tab, 1, (-50, 70))
  finger_move(tab, 1, (50, 70))
  tab.finger_up()
  expect titles(tab)[31..] == ["Line, 10.0 cm"]
}

test "any touch screen that's held sideways has room for the whole board, and a strip beside it" {
  set_time_limit(120s)
  tab = open_touch_screen(667, 375)
  for height in [280, 320, 375, 430, 560, 768] {
    for width in [height + 1, 480, 568, 667, 844, 932, 1180].filter(it => it > height) {
      tab.resize(width, height)
      (board, page) = (tab.bounding_box(css("#board")), tab.bounding_box(css(".kitchen")))
      expect 0.5 * F64(height) < board.height <= F64(height)
      expect max(board.x, page.width - board.x - board.width) >= 44.0

      // On the very narrowest screens, the panel's buttons spill whichever way they're held.
      if width > 321 { expect not tab.overflows_horizontally(css("html")) }
    }
  }
}

test "on an upright phone, and in a narrow window with a mouse, the board is as wide as the panel" {
  set_time_limit(120s)
  (is_touched, width, height) = each((true, 360, 640), (false, 800, 400))
  tab = if is_touched { open_touch_screen(width, height) } else { open_design(Design {}) }
  tab.resize(width, height)
  expect tab.bounding_box(css("#board")).width == tab.bounding_box(css(".panel")).width
}
