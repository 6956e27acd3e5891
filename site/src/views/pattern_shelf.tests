import test_tabs { css, open_tab }

with test_tabs

test "a first visit starts from a pattern, and choosing another can be undone" {
  set_time_limit(120s)
  tab = open_tab("/")
  expect tab.texts(css(".summary")) == ["Round loaf, 20 × 20 cm · Proof: Just right · 31 cuts"]
  tab.click("Bâtard")
  tab.click("Bâtard")
  expect tab.texts(css(".summary")) == ["Oval loaf, 26 × 16 cm · Proof: Just right · 20 cuts"]
  tab.click("Undo")
  expect tab.texts(css(".summary")) == ["Round loaf, 20 × 20 cm · Proof: Just right · 31 cuts"]
}

test "a classic leaves the proof as it is, and the guide gives it on screen and on paper" {
  set_time_limit(120s)
  tab = open_tab("/")
  tab.click("Short")
  tab.click("Bâtard")
  expect tab.texts(css("[aria-label='Proof'] [aria-pressed='true']")) == ["Short"]
  summary = "Oval loaf, 26 × 16 cm · Proof: Short · 20 cuts"
  expect tab.is_visible(summary)
  tab.set_printing(true)
  expect tab.is_visible(summary)
}
