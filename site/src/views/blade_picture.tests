import test_tabs { css }
import ../driver { open_fresh_dough }

test "the advice goes by the blade's depth, and for a deep cut by its angle too" with test_tabs {
  set_time_limit(120s)
  tab = open_fresh_dough()
  for (depth, angle, opening) in [
    (3, 90, "A scratch like this"),
    (4, 90, "This opens a little"),
    (6, 30, "This opens a little"),
    (7, 55, "A deep, slanting cut"),
    (7, 60, "A deep, steep cut"),
  ] {
    tab.type("Depth", "{depth}")
    tab.type("Angle", "{angle}")
    expect tab.texts(css(".blade-picture p"))[0].starts_with(opening)
  }
}
