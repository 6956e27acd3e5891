import test_tabs { BrowserTab, css, open_tab }
import ../driver { bake_at_once, cut, open_fresh_dough }

with test_tabs

const bring_back = "Bring back my design"

fn titles(tab: BrowserTab) -> List<Text> { tab.texts(css("#guide strong")) }

test "the baker's design outlasts the classics and a reload, with its loaf and proof" {
  set_time_limit(120s)
  tab = open_tab("/")
  tab.resize(1280, 900)
  for label in ["Cross", "Swirl", "Fresh dough", "Long"] {
    expect not tab.is_visible(bring_back)
    tab.click(label)
  }

  cut(tab, (-60, 0), (60, 0))
  for label in ["Cross", "Bâtard", "Fresh dough", "Short"] { tab.click(label) }
  tab.reload()
  tab.click(bring_back)
  expect tab.texts(css(".summary")) == ["Round loaf, 20 × 20 cm · Proof: Long · 1 cut"]
  expect titles(tab) == ["Line, 12.0 cm"]
  tab.click("Undo")
  expect tab.texts(css(".summary")) == ["Oval loaf, 26 × 16 cm · Proof: Short · 0 cuts"]
}

test "bringing back a design keeps the baker's work that was on the board" {
  set_time_limit(120s)
  tab = open_fresh_dough()
  cut(tab, (-60, 0), (60, 0))
  tab.click("Fresh dough")
  cut(tab, (0, -40), (0, 40))
  tab.click(bring_back)
  expect titles(tab) == ["Line, 12.0 cm"]
  bake_at_once(tab)
  tab.click("Back to the dough")
  tab.reload()
  for title in ["Line, 8.0 cm", "Line, 12.0 cm"] {
    tab.click(bring_back)
    expect titles(tab) == [title]
  }
}
