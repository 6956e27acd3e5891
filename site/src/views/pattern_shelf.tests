import test_tabs { open_tab }
import ../driver { pressed_proof, summary }

with test_tabs

test "a first visit starts from a pattern, and choosing another can be undone" {
  set_time_limit(120s)
  tab = open_tab("/")
  expect summary(tab) == "Round loaf, 20 × 20 cm · Proof: Just right · 31 cuts"
  tab.click("Bâtard")
  tab.click("Bâtard")
  expect summary(tab) == "Oval loaf, 26 × 16 cm · Proof: Just right · 20 cuts"
  tab.click("Undo")
  expect summary(tab) == "Round loaf, 20 × 20 cm · Proof: Just right · 31 cuts"
}

test "a classic leaves the proof as it is, and the guide gives it on screen and on paper" {
  set_time_limit(120s)
  tab = open_tab("/")
  tab.click("Short")
  tab.click("Bâtard")
  expect pressed_proof(tab) == "Short"
  expected = "Oval loaf, 26 × 16 cm · Proof: Short · 20 cuts"
  expect tab.is_visible(expected)
  tab.set_printing(true)
  expect tab.is_visible(expected)
}
