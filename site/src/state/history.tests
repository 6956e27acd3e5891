// Undo and Redo.
import test_tabs
import ../driver { cut, open_fresh_dough, summary }

with test_tabs

test "Undo goes back 200 steps, and no further" {
  set_time_limit(300s)
  tab = open_fresh_dough()
  cut(tab, (-60, 0), (60, 0))
  for _ in 0..100 {
    for label in ["Short", "Long"] { tab.click(label) }
  }

  for _ in 0..200 {
    expect tab.is_enabled("Undo")
    tab.click("Undo")
  }

  expect summary(tab) == "Round loaf, 20 × 20 cm · Proof: Just right · 1 cut"
  expect tab.is_disabled("Undo")
}
