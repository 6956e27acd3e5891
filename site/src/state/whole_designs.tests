// The page against a plain model of the whole design: its cuts, its loaf, its sizes and its
// proof, and the design that's kept.
import json
import random
import test_tabs { BrowserTab, open_tab }
import ../driver { bake_at_once, cut, pressed_proof, set_size, summary, titles }
import ../scoring/design { Design, Proof, Shape, Sizes }
import ../scoring/guide
import ../scoring/patterns { Pattern }
import ../scoring/samples { line }

with test_tabs

// `past` and `future` are those of the tab that was used last, since a change empties the other's.
data Model { board: Design, kept: Design? = none, past: List<Step> = [], future: List<Step> = [] }

data Step { before: Design, after: Design, is_swap: Bool }

fn Model.put(edit self, next: Design, is_swap: Bool = false) {
  if next == @board { return }
  @past.push(Step { before: replace(edit @board, next), after: next, is_swap })
  @future.clear()
}

// The lines that this test draws all have y = 0, and no classic ends with such a line.
fn Model.has_own_work(self) -> Bool {
  @board.strokes.last() is some(stroke) and stroke.trail.all(spot => spot.y == 0)
}

fn Model.start_over(edit self, next: Design, is_brought_back: Bool = false) {
  if @has_own_work() { @kept = @board }
  @put(next, is_swap: is_brought_back and @has_own_work())
}

fn Model.forget(edit self) {
  @past.clear()
  @future.clear()
}

fn Model.guide(self) -> List<Text> {
  steps = guide.steps(@board).map(step => step.title())
  sizes = @board.sizes
  loaf = match @board.shape {
    :round => "Round loaf, {sizes.diameter} × {sizes.diameter} cm"
    :oval => "Oval loaf, {sizes.length} × {sizes.width} cm"
  }

  ["{loaf} · Proof: {@board.proofing.label} · {steps.size.with_noun("cut", "cuts")}"] + steps
}

type Move =
  | draw
  | classic
  | fresh
  | bring_back
  | shape
  | size
  | proofing
  | undo
  | redo
  | reload
  | bake

const moves: List<Move> = [
  :draw, :draw, :draw, :draw, :classic, :classic, :classic, :fresh, :fresh, :bring_back,
  :bring_back, :bring_back, :shape, :size, :size, :size, :proofing, :proofing, :undo, :undo, :redo,
  :reload, :bake,
]

fn make(move: Move, pick: Int, tab: BrowserTab, edit model: Model) {
  board = copy model.board
  match move {
    :draw => {
      tenths = 2 + pick % 7
      half_length =
        tenths * (if board.shape == :round { board.sizes.diameter } else { board.sizes.length }) / 2
      cut(tab, (-half_length, 0), (half_length, 0))
      stroke = line((-10 * tenths, 0), (10 * tenths, 0))
      model.put(Design { ..board, strokes: board.strokes + [stroke] })
    }
    :classic => {
      pattern = Pattern.all[pick % Pattern.all.size]
      tab.click(pattern.label)
      model.start_over(Design { ..pattern.design(), sizes: board.sizes, proofing: board.proofing })
    }
    :fresh => if not board.strokes.is_empty() {
      tab.click("Fresh dough")
      model.start_over(Design { ..board, strokes: [] })
    }
    :bring_back => if copy model.kept is some(kept) {
      tab.click("Bring back my design")
      model.start_over(kept, is_brought_back: true)
    }
    :shape => {
      shape = Shape.all.first_where(other => other != board.shape) else panic("there are two")
      tab.click(shape.label)
      model.put(Design { ..board, shape })
    }
    :size => {
      // These are even, so that a line's ends are at whole millimeters.
      (diameter, length, width) = (12 + 2 * (pick % 10), 20 + 2 * (pick % 9), 10 + pick % 11)
      (label, entry, sizes) = if board.shape == :round {
        ("Diameter", diameter, Sizes { ..board.sizes, diameter })
      } else if pick % 2 == 0 {
        ("Length", length, Sizes { ..board.sizes, length })
      } else {
        ("Width", width, Sizes { ..board.sizes, width })
      }

      set_size(tab, label, "{entry}")
      model.put(Design { ..board, sizes })
    }
    :proofing => {
      proofing = Proof.all.filter(other => other != board.proofing)[pick % 2]
      tab.click(proofing.label)
      model.put(Design { ..board, proofing })
    }
    :undo => if model.past.pop() is some(step) {
      tab.click("Undo")
      if step.is_swap { model.kept = board }
      model.board = step.before
      model.future.push(step)
    }
    :redo => if model.future.pop() is some(step) {
      tab.click("Redo")
      if step.is_swap { model.kept = board }
      model.board = step.after
      model.past.push(step)
    }
    :reload => {
      tab.reload()
      model.forget()
    }
    :bake => {
      bake_at_once(tab)
      tab.click("Back to the dough")
    }
  }
}

test "whatever is done in two tabs, the design and the one that's kept are the model's" {
  set_time_limit(300s)
  var dice = random.new(u64(each(0..2)))
  tabs = [open_tab("/"), open_tab("/")]
  for tab in tabs { tab.resize(1280, 900) }

  var model = Model { board: Pattern.harvest.design() }
  for tab in tabs {
    var shuffled = copy moves
    dice.shuffle(edit shuffled)
    model.forget()

    // A shuffle seldom undoes a swap, so one is made to.
    for move in [Move.draw, :fresh, :size, :draw, :bring_back, :undo, :redo, :undo].list()
        + shuffled {
      make(move, dice.below(100), tab, edit model)
      for shown in tabs {
        expect pressed_proof(shown) == model.board.proofing.label
        expect [summary(shown)] + titles(shown) == model.guide()
        expect shown.is_visible("Bring back my design") == (model.kept is not none)
      }

      expect tab.stored(:local, "kept") == model.kept.map(kept => json.encode(kept))
      expect tab.is_disabled("Undo") == model.past.is_empty()
      expect tab.is_disabled("Redo") == model.future.is_empty()
    }

    // Whatever came last, one click after a reload gives what was kept.
    for move in [Move.reload, :bring_back] { make(move, 0, tab, edit model) }
    expect [summary(tab)] + titles(tab) == model.guide()
  }
}
