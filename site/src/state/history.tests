import test_tabs
import ../driver { cut, open_fresh_dough, summary }
import ../scoring/samples { across }

with test_tabs

test "a step is of the same kind both ways, and looking at it doesn't take it" (kind: StepKind) {
  (earlier, later) = (Design { strokes: [across(0)] }, Design { strokes: [across(30)] })
  var history = History()
  history.record(earlier, kind)
  for _ in 0..2 {
    expect history.next_step(:back) == Step { leads_to: earlier, kind }
    expect history.next_step(:forward) is none
  }

  history.take_step(:back, later)
  expect history.next_step(:forward) == Step { leads_to: later, kind }
  expect history.next_step(:back) is none
}

test "Undo goes back 200 steps, and no further" {
  set_time_limit(300s)
  tab = open_fresh_dough()
  cut(tab, (-60, 0), (60, 0))
  for _ in 0..100 {
    for label in ["Short", "Long"] { tab.click(label) }
  }

  for _ in 0..200 {
    expect tab.is_enabled("Undo")
    tab.click("Undo")
  }

  expect summary(tab) == "Round loaf, 20 × 20 cm · Proof: Just right · 1 cut"
  expect tab.is_disabled("Undo")
}
