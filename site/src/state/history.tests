import test_tabs { open_tab }
import ../driver { board_label, cut, grips, open_fresh_dough, set_size, summary, tap }
import ../scoring/samples { across }

with test_tabs

test "a step is of the same kind both ways, and looking at it doesn't take it" (kind: StepKind) {
  (earlier, later) = (Design { strokes: [across(0)] }, Design { strokes: [across(30)] })
  var history = History()
  history.record(earlier, kind)
  for _ in 0..2 {
    expect history.next_step(:back) == Step { leads_to: earlier, kind }
    expect history.next_step(:forward) is none
  }

  history.take_step(:back, later)
  expect history.next_step(:forward) == Step { leads_to: later, kind }
  expect history.next_step(:back) is none
}

test "Undo goes back 200 steps, and no further" {
  set_time_limit(300s)
  tab = open_fresh_dough()
  cut(tab, (-60, 0), (60, 0))
  for _ in 0..100 {
    for label in ["Short", "Long"] { tab.click(label) }
  }

  for _ in 0..200 {
    expect tab.is_enabled("Undo")
    tab.click("Undo")
  }

  expect summary(tab) == "Round loaf, 20 × 20 cm · Proof: Just right · 1 cut"
  expect tab.is_disabled("Undo")
}

test "tapping the lit cut again doesn't split its changes into two steps for Undo" {
  set_time_limit(120s)
  tab = open_fresh_dough()
  cut(tab, (-50, 0), (50, 0))
  for (slider, amount) in [("Depth", "4"), ("Angle", "40")] {
    tap(tab, (0, 0))
    tab.type(slider, amount)
  }

  tab.click("Undo")
  expect grips(tab) == ["10 mm deep, blade upright"]
}

test "a size is its own step for Undo, between changes to the cut that's lit" {
  set_time_limit(120s)
  tab = open_fresh_dough()
  cut(tab, (-60, 0), (60, 0))
  tap(tab, (0, 0))
  tab.type("Depth", "4")
  for entry in ["25", "30"] { set_size(tab, "Diameter", entry) }
  tab.type("Depth", "6")
  for (size, depth) in [("30", 6), ("30", 4), ("25", 4), ("20", 4), ("20", 10)] {
    expect tab.value("Diameter") == size
    expect grips(tab) == ["{depth} mm deep, blade upright"]
    tab.click("Undo")
  }
}

test "Undo can't erase what another tab has cut" {
  set_time_limit(120s)
  tab = open_fresh_dough()
  cut(tab, (-50, 0), (50, 0))
  cut(open_tab("/"), (0, -50), (0, 50))
  expect board_label(tab) == "Floured dough with 2 cuts" and tab.is_disabled("Undo")
}
