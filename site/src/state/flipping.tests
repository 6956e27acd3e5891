// Flipping between proofs while the loaf is in the oven.
import test_tabs { BrowserTab, css, open_tab, wait }
import ../driver {
  bake_at_once, board_label, cut, is_brown_now, open_design, open_fresh_dough, pressed_proof,
  row_names, save_picture, set_size, summary, verdict_detail, verdict_title, widths, worst_strain,
}
import ../scoring/design { Design, Proof }
import ../scoring/samples { across, on_oval }

with test_tabs

const clock = "Minutes in the oven"
const heating = "Heating the oven…"

fn open_slash() -> BrowserTab {
  tab = open_fresh_dough()
  tab.type("Depth", "8")
  cut(tab, (-80, 0), (80, 0))
  tab
}

fn flip(tab: BrowserTab, label: Str) {
  tab.click(label)
  wait(1s)
}

// The pressed button, the verdict, the strain, and each row's name and width.
fn findings(tab: BrowserTab) -> List<Text> {
  var found: List<Text> = [pressed_proof(tab), verdict_title(tab), worst_strain(tab)]
  for row, name in row_names(tab) { found += [name, widths(tab)[row]] }
  found
}

fn expect_short_slash(tab: BrowserTab) {
  expect pressed_proof(tab) == "Short" and verdict_title(tab) == "The crust burst"
  expect verdict_detail(tab)
    .starts_with("It gave way at minute 16, starting from 1:00 (3.3 cm out)")
  expect row_names(tab) == ["Cut 1", "Burst"] and widths(tab) == ["33.0 mm", "27.9 mm"]
  expect tab.value(clock) == "40"
}

test "a finished bake can be seen at each proof" {
  set_time_limit(120s)
  tab = open_slash()
  bake_at_once(tab)
  just_right: List<Text> = ["Just right", "A clean bake", "83%", "Cut 1", "30.2 mm"]
  expect findings(tab) == just_right
  flip(tab, "Short")
  expect_short_slash(tab)
  flip(tab, "Long")
  expect findings(tab) == ["Long", "A clean bake", "58%", "Cut 1", "21.1 mm"]
  flip(tab, "Just right")
  expect findings(tab) == just_right and tab.value(clock) == "40"
}

test "the clock keeps its minute, and stays paused or playing" {
  set_time_limit(120s)
  tab = open_slash()
  tab.set_frame_rate(4)
  flip(tab, "Bake it")
  tab.type(clock, "12")
  expect findings(tab) == ["Just right", "Rising", "67%", "Cut 1", "24.4 mm"]
  always(
    () => tab.value(clock) == "12" and tab.is_visible("Play"),
    () => {
      flip(tab, "Short")
      expect findings(tab) == ["Short", "Rising", "83%", "Cut 1", "30.5 mm"]
      flip(tab, "Long")
      expect findings(tab) == ["Long", "Rising", "46%", "Cut 1", "17.1 mm"]
    },
  )

  tab.click("Play")
  wait(600ms)
  tab.click("Short")
  reached = tab.value(clock).to_float() else panic("the clock has a minute")
  expect 12.0 < reached < 16.0 and tab.is_visible(heating) and tab.is_visible("Pause")
  always(() => (tab.value(clock).to_float() else 0.0) >= reached, () => wait(4s))
  expect_short_slash(tab)
}

test "the clock waits for as long as a bake is being worked out" {
  set_time_limit(120s)
  tab = open_slash()
  flip(tab, "Bake it")
  tab.click("Short")
  reached = tab.value(clock)

  // A test's worker takes 10 ms, so these clicks keep the oven heating for 400.
  for _ in 0..25 {
    for label in ["Long", "Short"] {
      wait(8ms)
      expect tab.is_visible(heating) and tab.value(clock) == reached
      tab.click(label)
    }
  }

  // It makes up for none of that time, either.
  wait(40ms)
  expect tab.is_visible("Rising") and tab.value(clock) == reached
  wait(400ms)
  expect tab.value(clock) != reached
}

test "each bake starts with the dough's proof, which the oven's row leaves alone" {
  set_time_limit(120s)
  tab = open_fresh_dough()
  tab.click("Long")
  on_dough = summary(tab)
  bake_at_once(tab)
  expect findings(tab) == ["Long", "It held, but only just", "93%"]
  for (label, minute) in [("Just right", "11"), ("Short", "8.5")] {
    flip(tab, label)
    expect verdict_detail(tab).starts_with("It gave way at minute {minute},")
    expect summary(tab) == on_dough
  }

  tab.click("Back to the dough")
  expect pressed_proof(tab) == "Long"
  bake_at_once(tab)
  expect findings(tab) == ["Long", "It held, but only just", "93%"]
}

test "clicking the pressed proof does nothing" {
  set_time_limit(120s)
  tab = open_slash()
  bake_at_once(tab)
  shown = tab.screen()
  always(() => tab.screen() == shown, () => flip(tab, "Just right"))

  // Nor does it start the work over.
  tab.click("Short")
  wait(8ms)
  tab.click("Short")
  expect tab.is_visible(heating) and board_label(tab) == "A baking loaf with 1 cut"
  wait(8ms)
  expect_short_slash(tab)
  expect board_label(tab) == "A baked loaf with 1 cut"
}

test "a proof that's chosen before the first bake is ready starts as that would have" {
  set_time_limit(120s)
  is_reduced = each(false, true)
  tab = open_slash()
  tab.set_frame_rate(2)
  tab.set_reduced_motion(is_reduced)
  tab.click("Bake it")
  expect tab.is_visible(heating) and pressed_proof(tab) == "Just right"
  tab.click("Short")
  wait(20ms)
  if not is_reduced {
    expect tab.value(clock) == "0" and tab.is_visible("Pause")
    wait(6s)
  }

  expect_short_slash(tab)
}

test "a change from another tab starts the bake again, at that dough's proof" {
  set_time_limit(120s)
  tab = open_slash()
  bake_at_once(tab)
  other = open_tab("/")
  flip(tab, "Short")
  expect pressed_proof(other) == "Just right"
  tab.type(clock, "12")
  tab.click("Just right")
  flip(other, "Long")
  expect findings(tab) == ["Long", "A clean bake", "58%", "Cut 1", "21.1 mm"]
}

test "on a phone the row is whole, works by keyboard, and keeps its place and the focus" {
  set_time_limit(120s)
  tab = open_slash()
  tab.resize(390, 800)
  bake_at_once(tab)
  buttons = css("[aria-label=Proof] button")
  expect tab.texts(buttons) == ["Short", "Just right", "Long"]
  expect not tab.overflows_horizontally(css("html")) and not tab.overflows_horizontally(buttons)
  tab.press("tab")
  expect tab.is_focused("Short")
  boxes = tab.bounding_boxes(buttons)
  expect boxes.all(box => box.x >= 0.0 and box.x + box.width <= 390.0)
  tab.press("space")
  expect tab.is_visible(heating) and tab.is_focused("Short")
  expect tab.bounding_boxes(buttons).map(box => box.y) == boxes.map(box => box.y)
  wait(1s)
  expect_short_slash(tab)
  expect tab.is_focused("Short")
}

fn pointed_out(tab: BrowserTab) -> List<Text> { tab.texts(css(".blooms [aria-pressed=true]")) }

test "the mesh stays, and so does a row that's pointed out unless the new bake has none" {
  set_time_limit(120s)
  tab = open_slash()
  bake_at_once(tab)
  flip(tab, "Short")
  tab.click("Show the crust's mesh")
  tab.click("Point out Cut 1")
  flip(tab, "Long")
  expect tab.is_checked("Show the crust's mesh") and pointed_out(tab) == ["Cut 1"]
  flip(tab, "Short")
  tab.click("Point out Burst")
  expect pointed_out(tab) == ["Burst"]
  for label in ["Long", "Short"] {
    flip(tab, label)
    expect pointed_out(tab).is_empty()
  }
}

test "a burst stays pointed out for a bake that has yet to burst at this minute" {
  set_time_limit(120s)
  tab = open_fresh_dough()
  tab.click("Short")
  bake_at_once(tab)
  tab.type(clock, "10")
  tab.click("Point out Burst")
  flip(tab, "Just right")
  expect tab.is_visible("Nothing has opened.")
  tab.type(clock, "11")
  expect pointed_out(tab) == ["Burst"]
}

test "the table keeps its order from one proof to the next" {
  set_time_limit(120s)
  tab = open_slash()
  tab.type("Depth", "2")
  cut(tab, (-40, 50), (40, 50))
  bake_at_once(tab)
  tab.click(css(".blooms th:nth-child(2) button"))
  expect row_names(tab) == ["Cut 2", "Cut 1"]
  tab.click("Long")
  expect tab.is_visible(heating) and not tab.is_visible("Where the rise went")
  wait(1s)
  expect tab.is_visible("Where the rise went")
  expect row_names(tab) == ["Cut 2", "Cut 1"]
}

test "the last click wins, and the saved picture is that loaf's" {
  set_time_limit(300s)
  tab = open_tab("/")
  set_size(tab, "Diameter", "30")
  bake_at_once(tab)
  expect findings(tab)[3..5] == ["Cut 1", "35.7 mm"]
  always(
    () => not tab.is_visible("The crust burst"),
    () => {
      tab.click("Short")
      wait(5ms)
      expect tab.is_visible(heating) and tab.is_disabled("Save a picture")
      flip(tab, "Long")
    },
  )

  expect findings(tab)[..5] == ["Long", "A clean bake", "62%", "Cut 1", "25.0 mm"]
  flipped = save_picture(tab)

  // This is the burst that would have shown.
  flip(tab, "Short")
  expect tab.is_visible("The crust burst")

  tab.click("Back to the dough")
  tab.click("Long")
  bake_at_once(tab)
  expect save_picture(tab) == flipped
}

// All that the panel says at each half minute. This leaves the clock late in the rise.
fn wind_through(tab: BrowserTab) -> List<Text> {
  var said: List<Text> = [pressed_proof(tab)]
  for step in 0..=80 {
    tab.type(clock, "{F64(step) / 2.0}")
    said += tab.texts(css(".panel"))
  }

  tab.type(clock, "17.5")
  said
}

test "a proof that's flipped to shows exactly what it does when it's chosen on the dough" {
  set_time_limit(300s)

  // This has an ear, and bursts at Short.
  tab = open_design(on_oval(Design { strokes: [across(0, depth: 6, angle: 45)] }, 22, 14))
  var expected = List<(List<Text>, List<u8>)>()
  for proofing in Proof.all {
    if proofing != :young { tab.click("Back to the dough") }
    tab.click(proofing.label)
    bake_at_once(tab)
    if proofing == :young { tab.click("Show the crust's mesh") }
    said = wind_through(tab)
    wait(1s)
    expected.push((said, save_picture(tab).body))
  }

  expect expected[0].0.any(said => said.contains("The crust burst"))
  expect expected[0].1 != expected[1].1 and expected[1].1 != expected[2].1
  for i, proofing in Proof.all {
    flip(tab, proofing.label)
    expect save_picture(tab).body == expected[i].1
    expect wind_through(tab) == expected[i].0
  }
}

// Which proof's loaf is on the board, for the slash at minute 40. It's none for raw dough.
fn proofing_in_picture(tab: BrowserTab) -> Text? {
  if is_brown_now(tab, (18, -31)) { return "Short" }
  if is_brown_now(tab, (0, 13)) { return "Just right" }
  if is_brown_now(tab, (0, 6)) { "Long" } else { none }
}

fn proofing_in_table(tab: BrowserTab) -> Text? {
  match (try widths(tab).first())[..] {
    "33.0 mm" => "Short"
    "30.2 mm" => "Just right"
    "21.1 mm" => "Long"
    else => panic("those are the slash's three widths")
  }
}

test "however soon the next click comes, no proof's loaf or figures show under another's button" {
  set_time_limit(300s)
  tab = open_slash()
  bake_at_once(tab)

  // These catch the oven as it works out a bake, paints it roughly, rests, and paints it sharply.
  for delay in [5ms, 15ms, 60ms, 145ms] {
    for label in ["Short", "Long", "Just right"] {
      tab.click(label)
      always(
        () => pressed_proof(tab) == label
          and (proofing_in_picture(tab) else label) == label
          and (proofing_in_table(tab) else label) == label,
        () => wait(delay),
      )

      expect delay < 60ms or (proofing_in_picture(tab) == label and proofing_in_table(tab) == label)
    }
  }
}
