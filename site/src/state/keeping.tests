import json
import random
import test_tabs { BrowserTab, open_blank_tab, open_tab }
import ../driver {
  bake_at_once, board_label, cut, grips, open_design, open_fresh_dough, open_three_cuts, routes,
  set_size, summary, tap, titles,
}
import ../scoring/design { Design }
import ../scoring/samples { across, line }

with test_tabs

const bring_back = "Bring back my design"
const no_room = "This browser has no room to keep your design, so it stays on the board."

// The design on the board, as it's read back.

test "a saved design that can't be read gives way to the first pattern" {
  set_time_limit(120s)
  tab = open_fresh_dough()
  tab.store(:local, "design", `{"strokes": [{"trail": []}]}`)
  tab.reload()
  expect board_label(tab) == "Floured dough with 31 cuts"
}

test "a saved stroke that's off the loaf isn't loaded, and isn't lost either" {
  set_time_limit(120s)
  tab = open_fresh_dough()
  tab.store(:local, "design", `{"strokes":[{"trail":[{"x":0,"y":0},{"x":0,"y":900}]}]}`)
  tab.reload()
  expect routes(tab) == ["From the center to 6:00 (9.0 cm out)"]

  off_loaf = `{"strokes":[{"trail":[{"x":1000,"y":1000},{"x":990,"y":900}]}]}`
  tab.store(:local, "design", off_loaf)
  expect routes(tab) == ["From the center to 6:00 (9.0 cm out)"]
  tab.reload()
  expect board_label(tab) == "Floured dough with 31 cuts"
  tab.click("Fresh dough")
  expect tab.stored(:local, "design.unread") == off_loaf
}

test "a stored size that's out of range is refused, and isn't lost either" {
  set_time_limit(120s)
  too_big = `{"sizes":{"diameter":40},"strokes":[{"trail":[{"x":0,"y":0},{"x":0,"y":900}]}]}`
  tab = open_blank_tab()
  for key in ["design", "kept"] { tab.store(:local, key, too_big) }
  tab.visit("/")
  expect summary(tab) == "Round loaf, 20 × 20 cm · Proof: Just right · 31 cuts"
  expect not tab.is_visible(bring_back)
  tab.click("Fresh dough")
  expect tab.stored(:local, "design.unread") == too_big
}

test "designs that were stored before there were sizes open at the usual ones" {
  set_time_limit(120s)
  stroke = `{"trail":[{"x":-500,"y":0},{"x":500,"y":0}],"style":{"blade":{"depth":10,"angle":90,"flap":"left"},"motif":"line","pairs":5,"copies":1}}`
  tab = open_blank_tab()
  for (key, shape) in [("design", "round"), ("kept", "oval")] {
    tab.store(
      :local,
      key,
      `{"shape":"` + shape + `","proofing":"ready","strokes":[` + stroke + "]\}",
    )
  }

  tab.visit("/")
  expect summary(tab).starts_with("Round loaf, 20 × 20 cm") and titles(tab) == ["Line, 10.0 cm"]
  set_size(tab, "Diameter", "14")
  tab.click(bring_back)
  expect summary(tab).starts_with("Oval loaf, 26 × 16 cm") and titles(tab) == ["Line, 13.0 cm"]
  tab.click("Round")
  expect tab.value("Diameter") == "20"
}

// The design that's kept.

test "the baker's design outlasts the classics and a reload, with its loaf and proof" {
  set_time_limit(120s)
  tab = open_tab("/")
  tab.resize(1280, 900)
  for label in ["Cross", "Swirl", "Fresh dough", "Long"] {
    expect not tab.is_visible(bring_back)
    tab.click(label)
  }

  cut(tab, (-60, 0), (60, 0))
  for label in ["Cross", "Bâtard", "Fresh dough", "Short"] { tab.click(label) }
  tab.reload()
  tab.click(bring_back)
  expect summary(tab) == "Round loaf, 20 × 20 cm · Proof: Long · 1 cut"
  expect titles(tab) == ["Line, 12.0 cm"]
  tab.click("Undo")
  expect summary(tab) == "Oval loaf, 26 × 16 cm · Proof: Short · 0 cuts"
}

test "a classic that's changed and changed back doesn't take the place of the baker's design" {
  set_time_limit(120s)
  tab = open_three_cuts()
  tab.click("Cross")
  tap(tab, (0, 60))
  if each(true, false) {
    tab.type("Angle", "45")
    tab.click("The right")
    tab.type("Angle", "90")
  } else {
    tab.click("Leaf")
    tab.type("Veins", "8")
    tab.click("Line")
    tab.type("Depth", "10")
  }

  for label in ["Laurel", bring_back] { tab.click(label) }
  expect titles(tab) == List.filled(3, "Line, 12.0 cm")
}

test "a classic with a cut that's left tilted is the baker's design" {
  set_time_limit(120s)
  tab = open_three_cuts()
  tab.click("Cross")
  tap(tab, (0, 60))
  tab.type("Angle", "45")
  for label in ["The right", "Laurel", bring_back] { tab.click(label) }
  expect titles(tab).size == 46
  expect grips(tab)[0] == "10 mm deep, blade at 45°, tip to your left"
}

test "bringing back a design keeps the baker's work that was on the board" {
  set_time_limit(120s)
  tab = open_fresh_dough()
  cut(tab, (-60, 0), (60, 0))
  tab.click("Fresh dough")
  cut(tab, (0, -40), (0, 40))
  tab.click(bring_back)
  expect titles(tab) == ["Line, 12.0 cm"]
  bake_at_once(tab)
  tab.click("Back to the dough")
  tab.reload()
  for title in ["Line, 8.0 cm", "Line, 12.0 cm"] {
    tab.click(bring_back)
    expect titles(tab) == [title]
  }
}

test "undoing or redoing a swap swaps the two designs again, each with its own size" {
  set_time_limit(120s)
  tab = open_fresh_dough()
  set_size(tab, "Diameter", "24")
  cut(tab, (-60, 0), (60, 0))
  tab.click("Fresh dough")
  expect tab.value("Diameter") == "24"
  set_size(tab, "Diameter", "14")
  cut(tab, (0, -40), (0, 40))
  (board, kept) = (tab.stored(:local, "design"), tab.stored(:local, "kept"))

  tab.click(bring_back)
  expect titles(tab) == ["Line, 12.0 cm"] and tab.value("Diameter") == "24"
  for key in ["ctrl+z", "ctrl+shift+z"] {
    tab.press(key)
    expect (tab.stored(:local, "design"), tab.stored(:local, "kept"))
      == if key == "ctrl+z" { (board, kept) } else { (kept, board) }
  }

  tab.click("Undo")
  expect titles(tab) == ["Line, 8.0 cm"] and tab.value("Diameter") == "14"
  tab.reload()
  tab.click(bring_back)
  expect titles(tab) == ["Line, 12.0 cm"] and tab.value("Diameter") == "24"
}

test "only the swap itself swaps again, however many steps are on either side of it" {
  set_time_limit(120s)
  (first, second) = (Design { strokes: [across(0)] }, Design { strokes: [across(30)] })
  tab = open_design(Design { ..first, proofing: :tired })
  tab.store(:local, "kept", json.encode(second))
  for label in ["Just right", bring_back, "Short", "Oval"] { tab.click(label) }
  for (label, kept) in [
    ("Undo", first), ("Undo", first), ("Undo", second), ("Undo", second), ("Redo", second),
    ("Redo", first), ("Redo", first), ("Undo", first), ("Undo", second),
    // A new step takes the swap's place in the history, and isn't one itself.
    ("Short", second), ("Undo", second), ("Redo", second),
  ] {
    tab.click(label)
    expect tab.stored(:local, "kept") == json.encode(kept)
  }
}

test "any other Undo or Redo changes only the board, and a design stays kept once it's back" {
  set_time_limit(120s)
  tab = open_fresh_dough()
  cut(tab, (-60, 0), (60, 0))
  tab.click("Fresh dough")
  kept = tab.stored(:local, "kept")
  cut(tab, (0, -40), (0, 40))
  for label in ["Undo", "Undo", "Redo", "Redo", "Undo", bring_back, bring_back] {
    tab.click(label)
    expect tab.stored(:local, "kept") == kept
  }

  // The second click changed nothing, so it's no step.
  expect titles(tab) == ["Line, 12.0 cm"]
  tab.click("Undo")
  expect titles(tab).is_empty()
}

test "a kept design that's unreadable or breaks the limits isn't offered" {
  set_time_limit(120s)
  tab = open_tab("/")
  full = Design { strokes: List.filled(240, across(0)) }
  for text in [
    "\{oops",
    "\{\}",
    json.encode(Design { strokes: [line((0, 0), (93, 0))] }),
    json.encode(Design { strokes: full.strokes + [across(0)] }),
  ] {
    tab.store(:local, "kept", json.encode(full))
    expect tab.is_visible(bring_back)
    tab.store(:local, "kept", text)
    expect not tab.is_visible(bring_back)
    tab.reload()
    expect not tab.is_visible(bring_back)
  }

  // The next design to be replaced is offered as usual.
  tab.store(:local, "design", json.encode(Design { strokes: [across(0)] }))
  for label in ["Cross", bring_back] { tab.click(label) }
  expect titles(tab) == ["Line, 12.0 cm"]
}

// Storage that's full, or nearly.

// Chromium stores this many characters for a site.
const quota = 5 * 1024 * 1024

// The test browser itself uses about 110 of the characters that are left.
fn fill_storage(tab: BrowserTab, leaving: Int) {
  used = tab.stored_keys(:local).sum(key => key.size + (tab.stored(:local, key)?.size else 0))
  tab.store(:local, "filler", "x".repeat(quota - used - "filler".size - leaving))
}

fn free_storage(tab: BrowserTab) { tab.store(:local, "filler", none) }

test "the dough can still be cut when storage is full" {
  set_time_limit(120s)
  tab = open_fresh_dough()
  tab.set_storage_full(true)
  cut(tab, (-50, 0), (50, 0))
  cut(tab, (-50, 20), (50, 20))
  expect board_label(tab) == "Floured dough with 2 cuts"
}

test "a design that was replaced while storage was full is stored with the next change" {
  set_time_limit(120s)
  tab = open_fresh_dough()
  cut(tab, (-60, 0), (60, 0))
  tab.set_storage_full(true)
  tab.click("Fresh dough")
  expect titles(tab).is_empty()
  tab.set_storage_full(false)
  tab.click("Cross")
  tab.reload()
  tab.click(bring_back)
  expect titles(tab) == ["Line, 12.0 cm"]
}

test "with no room for a second copy, the baker's design is kept or else stays on the board" {
  set_time_limit(120s)
  tab = open_tab("/")
  tab.store(:local, "design", json.encode(Design { strokes: List.filled(20, across(0)) }))
  fill_storage(tab, json.encode(Design {}).size + 150)

  // Uncut dough fits in what's left, but a classic doesn't.
  tab.click("Cross")
  expect titles(tab).size == 20
  expect tab.is_visible(no_room)
  tab.reload()
  tab.click("Fresh dough")
  tab.reload()
  expect titles(tab).is_empty()
  tab.click(bring_back)
  expect titles(tab).size == 20
}

test "undoing a swap doesn't save over a design that there's no room to keep" {
  set_time_limit(120s)
  tab = open_tab("/")
  large = json.encode(Design { strokes: List.filled(20, across(0)) })
  tab.store(:local, "design", json.encode(Design { strokes: [across(0), across(30)] }))
  tab.store(:local, "kept", large)
  tab.click(bring_back)

  // Something else takes the kept design's room, and a little more.
  tab.store(:local, "kept", none)
  fill_storage(tab, 150)
  tab.click("Undo")
  expect tab.is_visible(no_room) and tab.is_enabled("Undo") and tab.is_disabled("Redo")
  tab.reload()
  expect titles(tab).size == 20
}

test "a Redo of a swap that there's no room for is refused, and works once there is room" {
  set_time_limit(120s)
  tab = open_design(Design { strokes: List.filled(20, across(0)) })
  tab.store(:local, "kept", json.encode(Design { strokes: [across(0), across(30)] }))
  for label in [bring_back, "Undo"] { tab.click(label) }
  tab.store(:local, "kept", none)
  fill_storage(tab, 150)
  tab.click("Redo")
  expect tab.is_visible(no_room) and titles(tab).size == 20
  expect tab.is_disabled("Undo") and tab.is_enabled("Redo")

  free_storage(tab)
  tab.click("Redo")
  expect titles(tab).size == 2
  tab.reload()
  tab.click(bring_back)
  expect titles(tab).size == 20
}

test "a classic that there's no room for is no step for Undo or Redo" {
  set_time_limit(120s)
  tab = open_three_cuts()
  fill_storage(tab, 300)
  tab.click("Cross")
  expect tab.is_visible(no_room) and tab.is_disabled("Redo")
  tab.press("ctrl+shift+z")
  is_undone = each(false, true)
  if is_undone { tab.click("Undo") } else { tab.reload() }
  expect titles(tab) == List.filled(if is_undone { 2 } else { 3 }, "Line, 12.0 cm")
}

fn expect_alike(tab: BrowserTab, other: BrowserTab) {
  for label in ["Undo", "Redo"] { expect tab.is_disabled(label) == other.is_disabled(label) }
  expect tab.is_visible(bring_back) == other.is_visible(bring_back)
  expect titles(tab) == titles(other)
  expect tab.stored(:local, "design") == other.stored(:local, "design")

  // Uncut dough stands for no kept design.
  uncut = json.encode(Design {})
  expect (tab.stored(:local, "kept") else uncut) == (other.stored(:local, "kept") else uncut)
}

type Move = draw | draw_unsaved | undo | redo

fn make(move: Move, tab: BrowserTab) {
  match move {
    :draw => cut(tab, (0, -40), (0, 40))
    :draw_unsaved => {
      fill_storage(tab, 150)
      cut(tab, (0, -40), (0, 40))
      free_storage(tab)
    }
    :undo => tab.press("ctrl+z")
    :redo => tab.press("ctrl+shift+z")
  }
}

test "after a refusal, the page goes on just like one where nothing was tried" {
  set_time_limit(300s)
  (seed, kept) = each((0, none), (1, some(json.encode(Design { strokes: [across(30)] }))))
  (tried, untried) = (open_tab("/"), open_tab("/", browser: "other"))
  for tab in [tried, untried] {
    tab.resize(1280, 900)
    tab.store(:local, "design", json.encode(Design { strokes: List.filled(6, across(0)) }))
    tab.store(:local, "kept", kept)
  }

  var moves: List<Move> = [:draw, :draw_unsaved, :undo, :undo, :redo, :redo]
  var dice = random.new(u64(seed))
  dice.shuffle(edit moves)
  for move in [Move.draw, :draw, :undo, :redo].list() + moves {
    for tab in [tried, untried] { make(move, tab) }
    fill_storage(tried, 150)
    tried.click("Cross")
    expect tried.is_visible(no_room)
    free_storage(tried)
    expect_alike(tried, untried)
  }

  if kept is not none {
    tried.click(bring_back)
    expect tried.stored(:local, "design") == kept
  }
}
