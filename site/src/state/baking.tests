import test_tabs { css, open_tab, wait }
import ../driver {
  bake_at_once, board_label, cut, is_brown, is_floury, open_fresh_dough, start_cut, tap,
  whole_steps,
}

with test_tabs

test "a bake plays through, and can be paused and wound back" {
  set_time_limit(120s)
  tab = open_fresh_dough()
  tab.set_frame_rate(2)
  cut(tab, (-70, 0), (70, 0))
  expect is_floury(tab, (0, 8))
  tab.click("Bake it")
  wait(2s)
  tab.click("Pause")
  paused_at = tab.value("Minutes in the oven")
  wait(2s)
  expect tab.value("Minutes in the oven") == paused_at and paused_at != "0"
  tab.click("Play")
  wait(6s)
  expect tab.texts(css(".toolbar output")) == ["40 min"] and tab.is_visible("Replay")
  expect is_brown(tab, (0, 8)) and is_floury(tab, (0, -30))
  tab.type("Minutes in the oven", "0")
  wait(1s)
  expect is_floury(tab, (0, 8))
}

test "nothing that's done while baking changes the saved design or the guide" {
  set_time_limit(120s)
  tab = open_fresh_dough()
  cut(tab, (-20, 0), (20, 0))
  tap(tab, (0, 0))
  (saved, guide) = (tab.stored(:local, "design"), whole_steps(tab))
  expect saved is not none and guide.size == 1

  // The cut is too short, so this loaf bursts.
  bake_at_once(tab)
  cut(tab, (-50, 40), (50, 40))
  for key in ["delete", "ctrl+z"] { tab.press(key) }
  expect tab.stored(:local, "design") == saved and whole_steps(tab) == guide
  tab.click("Back to the dough")
  expect tab.stored(:local, "design") == saved and is_floury(tab, (30, 0))
}

test "no control of the oven changes the saved design, the kept one, or what Undo and Redo will do" {
  set_time_limit(120s)
  tab = open_fresh_dough()
  tab.set_frame_rate(2)
  cut(tab, (0, -40), (0, 40))
  tab.click("Fresh dough")
  cut(tab, (-70, 0), (70, 0))
  (saved, kept) = (tab.stored(:local, "design"), tab.stored(:local, "kept"))
  expect kept is not none
  cut(tab, (-50, 40), (50, 40))
  tab.click("Undo")

  always(
    () => tab.stored(:local, "design") == saved and tab.stored(:local, "kept") == kept,
    () => {
      tab.click("Bake it")
      wait(2s)
      for label in ["Pause", "Show the crust's mesh", "Point out Cut 1", "Play"] {
        tab.click(label)
      }

      for label in ["Long", "Short"] { tab.click(label) }
      tab.focus(css("#board"))
      for key in ["space", "up", "up", "up", "space", "ctrl+shift+z"] { tab.press(key) }
      wait(8s)
      tab.click("Replay")
      tab.type("Minutes in the oven", "20")
      tab.click("Back to the dough")
    },
  )

  tab.click("Redo")
  expect board_label(tab) == "Floured dough with 2 cuts"
}

test "a cut that's half made when the loaf goes in is dropped" {
  set_time_limit(120s)
  tab = open_fresh_dough()
  start_cut(tab, (-50, 0), (50, 0))
  tab.press_in("Bake it", "enter")
  tab.pointer_up()
  tab.click("Back to the dough")
  expect board_label(tab) == "Floured dough with 0 cuts"
}

test "the loaf in the oven follows a change from another tab" {
  set_time_limit(120s)
  tab = open_fresh_dough()
  cut(tab, (-70, 0), (70, 0))
  bake_at_once(tab)
  expect is_floury(tab, (0, -50))
  open_tab("/").click("Cross")
  wait(1s)
  expect is_brown(tab, (0, -50))
}

test "a double click leaves the loaf in the oven, and so does going to the guide" {
  set_time_limit(120s)
  tab = open_tab("/")
  tab.set_reduced_motion(true)
  tab.double_click("Bake it")
  wait(1s)
  tab.click(css("a[href='#guide']"))
  wait(1s)
  expect tab.bounding_box(css("#guide")).y.abs() < 100.0
  expect board_label(tab) == "A baked loaf with 31 cuts"
}
