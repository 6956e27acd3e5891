// The design that's being worked on, and the last of the baker's own that was replaced. They're
// saved at each change, and only this file can change them.
import storage
import extra/undo
import widgets/toasts
import ../scoring/cuts { cuts_of }
import ../scoring/design { Design, Dimension, Proof, Shape, Stroke, Style }
import ../scoring/footprint { footprint_of }
import ../scoring/limits { Fitting, check_fit, read_design }
import ../scoring/patterns { Pattern, is_own_work }
import ./baking { OutOfOven }

live saved = storage.slot(
  "design",
  Pattern.harvest.design(),
  from_text: read_design,
  on.outside_change: forget_past(),
)

// This is uncut dough until a design has been kept.
live kept = storage.slot("kept", Design {}, from_text: read_design)

// `follows_swap` is whether the step that led to this version swapped two of the baker's own
// designs.
data Version { design: Design, follows_swap: Bool }
type Way = back | forward

var history = undo.History<Version>.new(max_steps: 200)
var follows_swap = false

pub var next_style = Style {}

// The position in the design of the stroke that's being edited.
pub var selected: Int? = none

// All that's done to a stroke while it's selected is one step for Undo, however far a slider goes.
var is_step_open = false

pub live design = @saved.value
pub live footprint = footprint_of(@design)
pub live cuts = cuts_of(@design)

pub live style = if @selected is some(index) and @design.strokes.get(index) is some(stroke) {
  stroke.style
} else {
  @next_style
}

pub live can_undo = @history.can_undo()
pub live can_redo = @history.can_redo()
pub live can_bring_back = not @kept.is_unreadable and is_own_work(@kept.value)

fn save(changed: Fitting, _: OutOfOven) {
  @saved.set(changed.design)

  // If there was no room to store the kept design, there may be now.
  if @kept.has_failed { @kept.set(@kept.value) }
}

fn keep(replaced: Fitting, _: OutOfOven) {
  // Browsing the classics never disturbs what's kept.
  proved require is_own_work(replaced.design)

  @kept.set(replaced.design)
}

// Another tab has changed the design, and Undo mustn't erase its work.
fn forget_past() {
  @history.clear()
  select(none)
}

fn change(make_change: fn(edit Design), keeps_selection: Bool = false, is_swap: Bool = false) {
  out_of_oven = baking.check_out_of_oven() else return
  if not keeps_selection { select(none) }
  var changed = copy @design
  make_change(edit changed)
  if changed == @design { return }
  fitting = check_fit(changed) catch misfit {
    toasts.show(misfit.advice())
    return
  }

  if not @is_step_open {
    @history.record(Version { design: @design, follows_swap: @follows_swap })
  }

  @follows_swap = is_swap
  @is_step_open = keeps_selection
  save(fitting, out_of_oven)
}

pub fn add(strokes: [Stroke]) { change(it => it.add(strokes)) }

// Puts a whole design on the board, and keeps what was there if it's the baker's own.
fn start_over(next: Design) {
  out_of_oven = baking.check_out_of_oven() else return
  replaces_own_work = next != @design and is_own_work(@design)
  if replaces_own_work { keep(known_to_fit(@design), out_of_oven) }
  change(it => it = next, is_swap: replaces_own_work and is_own_work(next))
  if replaces_own_work and has_lost_kept_copy() { stay_on_board(:back, out_of_oven) }
}

pub fn clear() { start_over(Design { ..@design, strokes: [] }) }

pub fn start_from(pattern: Pattern) {
  start_over(Design { ..pattern.design(), sizes: @design.sizes, proofing: @design.proofing })
}

pub fn bring_back() { start_over(@kept.value) }

pub fn set_shape(shape: Shape) { change(it => it.shape = shape) }

pub fn resize(dimension: Dimension, entry: Str) {
  if entry.trim().to_int() is some(size) and @design.resized(dimension, size) is some(resized) {
    change(it => it = resized)
  } else {
    toasts.show("{dimension.label} has to be a whole number from {dimension.range()}.")
  }
}

pub fn set_proofing(proofing: Proof) { change(it => it.proofing = proofing) }

pub fn select(stroke: Int?) {
  if stroke != @selected { @is_step_open = false }
  @selected = stroke
}

// Changes the selected stroke, or else the one that will be drawn next.
pub fn restyle(make_change: fn(edit Style)) {
  var changed = @style
  make_change(edit changed)
  if @selected is some(index) {
    change(it => it.restyle(index, changed), keeps_selection: true)
  } else {
    @next_style = changed
  }
}

pub fn remove_selected() {
  if @selected is some(index) { change(it => it.remove(index)) }
}

pub fn undo_change() { retrace(:back, :forward) }

pub fn redo_change() { retrace(:forward, :back) }

fn retrace(way: Way, opposite: Way) {
  // Any step but a swap changes only the board.
  claim before keep(_, _) { walk_history(way) returned some(Step { is_swap: true, .. }) }

  out_of_oven = baking.check_out_of_oven() else return
  select(none)
  step = walk_history(way) else return
  if step.is_swap { keep(known_to_fit(step.leaving), out_of_oven) }
  save(known_to_fit(step.arriving), out_of_oven)
  if step.is_swap and has_lost_kept_copy() { stay_on_board(opposite, out_of_oven) }
}

// What one step through the history does to the board.
data Step { leaving: Design, arriving: Design, is_swap: Bool }

fn walk_history(way: Way) -> Step? {
  leaving = Version { design: @design, follows_swap: @follows_swap }
  var arriving = copy leaving
  has_moved = if way == :back { @history.undo(edit arriving) } else { @history.redo(edit arriving) }
  if not has_moved { return none }

  @follows_swap = arriving.follows_swap
  later = if way == :back { leaving } else { arriving }
  is_swap = later.follows_swap and is_own_work(leaving.design)
  Step { leaving: leaving.design, arriving: arriving.design, is_swap }
}

// Whether the only stored copy of the design that was just kept has been saved over.
fn has_lost_kept_copy() -> Bool { @kept.has_failed and not @saved.has_failed }

// Takes back the step that did that. The board is saved first, so that nothing takes its room.
fn stay_on_board(way_back: Way, out_of_oven: OutOfOven) {
  step = walk_history(way_back) else panic("a step has just been taken")
  save(known_to_fit(step.arriving), out_of_oven)
  if step.is_swap { keep(known_to_fit(step.leaving), out_of_oven) }
  toasts.show("This browser has no room to keep your design, so it stays on the board.")
}

fn known_to_fit(version: Design) -> Fitting {
  check_fit(version) catch _ { panic("every design that has been on the board fitted") }
}
