import test_tabs { css }
import ../driver { bake_at_once, cut, is_brown, is_floury, open_design, start_cut, tap }
import ../scoring/design { Design }
import ../scoring/samples { on_oval, on_round }

with test_tabs

test "a big loaf is whole on the board, and is cut and measured in its own millimeters" {
  set_time_limit(120s)
  (design, right, bottom) =
    each((on_round(Design {}, 30), 150, 150), (on_oval(Design {}, 36, 20), 180, 100))
  tab = open_design(design)
  expect is_floury(tab, (-right * 3 / 4, 0)) and is_floury(tab, (0, -bottom * 3 / 4))
  expect not is_floury(tab, (-right - 5, 0)) and not is_floury(tab, (0, -bottom - 5))

  // The preview is under the hand, and so is the cut.
  start_cut(tab, (-120, -30), (120, -30))
  expect not is_floury(tab, (0, -30))
  tab.pointer_up()
  expect not is_floury(tab, (0, -30)) and tab.texts(css("#guide strong")) == ["Line, 24.0 cm"]
  tap(tab, (110, -30))
  tab.click("Remove")

  cut(tab, (-120, 0), (120, 0))
  bake_at_once(tab)
  width = tab.texts(css(".blooms td:nth-child(2)"))[0].replace(" mm", "").to_float() else 0.0
  half = (width / 2.0).round().to_int_clamped()
  expect half > 17 and is_brown(tab, (0, half - 3)) and not is_brown(tab, (0, half + 5))

  // The baked loaf's sides are brown, and there's board beyond them. Save a picture saves all this.
  for side in [-1, 1] {
    expect is_brown(tab, (side * right, 0)) and not is_brown(tab, (side * (right + 35), 0))
    expect not is_brown(tab, (0, side * (bottom + 45)))
  }

  tab.click("Point out Cut 1")
  expect not is_brown(tab, (100, 0)) and is_brown(tab, (100, 6))
}
