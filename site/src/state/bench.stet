// What the baker can do to the design on the board. Only this file can change it.
import extra/undo
import widgets/toasts
import ../scoring/cuts { cuts_of }
import ../scoring/design { Design, Dimension, Proof, Shape, Stroke, Style }
import ../scoring/footprint { footprint_of }
import ../scoring/limits { check_fit, known_to_fit }
import ../scoring/patterns { Pattern, is_own_work }
import ./baking
import ./keeping

// `follows_swap` is whether the step that led to this version swapped two of the baker's own
// designs.
data Version { design: Design, follows_swap: Bool }
type Way = back | forward

var history = undo.History<Version>.new(max_steps: 200)
var follows_swap = false

pub var next_style = Style {}

// The position in the design of the stroke that's being edited.
pub var selected: Int? = none

// All that's done to a stroke while it's selected is one step for Undo, however far a slider goes.
var is_step_open = false

pub live design = keeping.board_design
pub live footprint = footprint_of(@design)
pub live cuts = cuts_of(@design)

pub live style = if @selected is some(index) and @design.strokes.get(index) is some(stroke) {
  stroke.style
} else {
  @next_style
}

pub live can_undo = @history.can_undo()
pub live can_redo = @history.can_redo()
pub live can_bring_back = keeping.has_kept_design

// Another tab has changed the design, and Undo mustn't erase its work.
pub fn forget_past() {
  @history.clear()
  select(none)
}

fn change(make_change: fn(edit Design), keeps_selection: Bool = false, joins_step: Bool = false) {
  out_of_oven = baking.check_out_of_oven() else return
  if not keeps_selection { select(none) }
  var changed = copy @design
  make_change(edit changed)
  if changed == @design { return }
  fitting = check_fit(changed) catch misfit {
    toasts.show(misfit.advice())
    return
  }

  if not (joins_step and @is_step_open) {
    @history.record(Version { design: @design, follows_swap: @follows_swap })
  }

  @follows_swap = false
  @is_step_open = joins_step
  keeping.save(fitting, out_of_oven)
}

pub fn add(strokes: [Stroke]) { change(it => it.add(strokes)) }

// Puts a whole design on the board, and keeps what was there if it's the baker's own.
fn start_over(next: Design) {
  if next == @design or not is_own_work(@design) { return change(it => it = next) }
  out_of_oven = baking.check_out_of_oven() else return
  before = Version { design: @design, follows_swap: @follows_swap }
  select(none)
  if keeping.keep_and_replace(known_to_fit(before.design), known_to_fit(next), out_of_oven) {
    @history.record(before)
    @follows_swap = is_own_work(next)
  }
}

pub fn clear() { start_over(Design { ..@design, strokes: [] }) }

pub fn start_from(pattern: Pattern) {
  start_over(Design { ..pattern.design(), sizes: @design.sizes, proofing: @design.proofing })
}

pub fn bring_back() { start_over(keeping.kept_design) }

pub fn set_shape(shape: Shape) { change(it => it.shape = shape) }

// A size can be entered in the middle of a click. Letting go of the selected stroke then would
// change the controls above the field, and move whatever is under the pointer.
pub fn resize(dimension: Dimension, entry: Str) {
  if entry.trim().to_int() is some(size) and @design.resized(dimension, size) is some(resized) {
    change(it => it = resized, keeps_selection: true)
  } else {
    toasts.show("{dimension.label} has to be a whole number from {dimension.range()}.")
  }
}

pub fn set_proofing(proofing: Proof) { change(it => it.proofing = proofing) }

pub fn select(stroke: Int?) {
  if stroke != @selected { @is_step_open = false }
  @selected = stroke
}

// Changes the selected stroke, or else the one that will be drawn next.
pub fn restyle(make_change: fn(edit Style)) {
  var changed = @style
  make_change(edit changed)
  if @selected is some(index) {
    change(it => it.restyle(index, changed), keeps_selection: true, joins_step: true)
  } else {
    @next_style = changed
  }
}

pub fn remove_selected() {
  if @selected is some(index) { change(it => it.remove(index)) }
}

pub fn undo_change() { retrace(:back, :forward) }

pub fn redo_change() { retrace(:forward, :back) }

fn retrace(way: Way, opposite: Way) {
  // Any step but a swap changes only the board.
  claim before keeping.keep_and_replace(_, _, _) {
    walk_history(way, _) returned some(Step { is_swap: true, .. })
  }

  out_of_oven = baking.check_out_of_oven() else return
  select(none)
  step = walk_history(way, @design) else return
  arriving = known_to_fit(step.arriving)
  if not step.is_swap {
    keeping.save(arriving, out_of_oven)
  } else if not keeping.keep_and_replace(known_to_fit(step.leaving), arriving, out_of_oven) {
    _ = walk_history(opposite, step.arriving)
  }
}

// What one step through the history does to the board.
data Step { leaving: Design, arriving: Design, is_swap: Bool }

fn walk_history(way: Way, from: Design) -> Step? {
  leaving = Version { design: from, follows_swap: @follows_swap }
  var arriving = copy leaving
  has_moved = if way == :back { @history.undo(edit arriving) } else { @history.redo(edit arriving) }
  if not has_moved { return none }

  @follows_swap = arriving.follows_swap
  later = if way == :back { leaving } else { arriving }
  is_swap = later.follows_swap and is_own_work(leaving.design)
  Step { leaving: leaving.design, arriving: arriving.design, is_swap }
}
