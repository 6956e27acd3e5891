import random
import test_tabs { BrowserTab, open_tab }
import ../driver { bake_at_once, cut, grips, open_fresh_dough, step_numbers, tap, titles }

with test_tabs

// Each of nine rows has room for one line, which is known by its length.
data Line { row: Int, depth: Int = 10 }

fn Line.y(self) -> Int { 12 * (@row - 4) }

fn Line.half_length(self) -> Int { 20 + 5 * @row }

fn draw(tab: BrowserTab, line: Line) {
  cut(tab, (-line.half_length(), line.y()), (line.half_length(), line.y()))
}

// What a baker would expect of the page: a list of lines, and the lists that came before and after.
data Model { lines: List<Line> = [], past: List<List<Line>> = [], future: List<List<Line>> = [] }

fn Model.remember(edit self) {
  @past.push(@lines)
  @future.clear()
}

fn Model.forget(edit self) {
  @past.clear()
  @future.clear()
}

fn expect_guide(tab: BrowserTab, lines: [Line]) {
  expect step_numbers(tab) == List.filled_by(lines.size, i => "{i + 1}")
  expect titles(tab) == lines.map(line => "Line, {line.half_length() / 5}.0 cm")
  expect grips(tab) == lines.map(line => "{line.depth} mm deep, blade upright")
}

type Move = draw | draw_elsewhere | deepen | remove | undo | redo | reload | bake

// Drawing and going back come up most, so that the other moves have something to work on.
const moves: List<Move> = [
  :draw, :draw, :draw, :draw, :draw_elsewhere, :deepen, :deepen, :remove, :remove, :undo, :undo,
  :undo, :redo, :redo, :reload, :bake,
]

fn make(move: Move, pick: Int, tab: BrowserTab, other_tab: BrowserTab, edit model: Model) {
  free_rows = List.filled_by(9, row => row).filter(row => model.lines.all(it => it.row != row))
  match move {
    :draw | :draw_elsewhere => if not free_rows.is_empty() {
      line = Line { row: free_rows[pick % free_rows.size] }
      draw(if move == :draw { tab } else { other_tab }, line)
      if move == :draw { model.remember() } else { model.forget() }
      model.lines.push(line)
    }
    :deepen | :remove => if not model.lines.is_empty() {
      index = pick % model.lines.size
      tap(tab, (0, model.lines[index].y()))
      model.remember()
      if move == :remove {
        tab.click("Remove")
        _ = model.lines.remove(index)
      } else {
        // It's all one step, as long as the line stays lit.
        for _ in 0..2 + pick % 2 {
          model.lines[index].depth = model.lines[index].depth % 15 + 1
          tab.type("Depth", "{model.lines[index].depth}")
          tap(tab, (0, model.lines[index].y()))
        }

        tab.click("Done")
      }
    }
    :undo => if model.past.pop() is some(earlier) {
      tab.click("Undo")
      model.future.push(replace(edit model.lines, earlier))
    }
    :redo => if model.future.pop() is some(later) {
      tab.click("Redo")
      model.past.push(replace(edit model.lines, later))
    }
    :reload => {
      tab.reload()
      model.forget()
    }
    :bake => {
      bake_at_once(tab)
      tab.press("ctrl+z")
      tab.click("Back to the dough")
    }
  }
}

test "whatever is done in two tabs, each one's guide has the lines in the order they were made" {
  set_time_limit(300s)
  var dice = random.new(u64(each(0..2)))
  tab = open_fresh_dough()
  tab.reload()
  other_tab = open_tab("/")
  other_tab.resize(1280, 900)

  var model = Model {}
  for _ in 0..2 {
    var shuffled = copy moves
    dice.shuffle(edit shuffled)
    for move in shuffled {
      make(move, dice.below(100), tab, other_tab, edit model)
      for shown in [tab, other_tab] { expect_guide(shown, model.lines) }
      expect tab.is_disabled("Undo") == model.past.is_empty()
      expect tab.is_disabled("Redo") == model.future.is_empty()
    }
  }
}
