// What the baker can do to the design, and which of its strokes is lit. Each change is saved by
// keeping.stet, and recorded for Undo by history.stet.
import widgets/toasts
import ../scoring/cuts { cuts_of }
import ../scoring/design { Design, Dimension, Proof, Shape, Stroke, Style }
import ../scoring/footprint { footprint_of }
import ../scoring/limits { check_fit, known_to_fit }
import ../scoring/patterns { Pattern, is_own_work }
import ./baking
import ./history { History, Step, StepKind, Way }
import ./keeping

var steps = History()

pub var next_style = Style {}

// The position in the design of the stroke that's lit.
pub var selected: Int? = none

pub live design = keeping.board_design
pub live footprint = footprint_of(@design)
pub live cuts = cuts_of(@design)

pub live style = if @selected is some(index) and @design.strokes.get(index) is some(stroke) {
  stroke.style
} else {
  @next_style
}

pub live can_undo = @steps.can_undo()
pub live can_redo = @steps.can_redo()
pub live can_bring_back = keeping.has_kept_design

pub fn select(stroke: Int?) {
  if stroke != @selected { @steps.end_restyling() }
  @selected = stroke
}

// Changes the selected stroke, or else the one that will be drawn next.
pub fn restyle(make_change: fn(edit Style)) {
  var changed = @style
  make_change(edit changed)
  if @selected is some(index) {
    change(:restyling, it => it.restyle(index, changed))
  } else {
    @next_style = changed
  }
}

pub fn remove_selected() {
  if @selected is some(index) { let_go_and_change(it => it.remove(index)) }
}

pub fn add(strokes: [Stroke]) { let_go_and_change(it => it.add(strokes)) }

pub fn set_shape(shape: Shape) { let_go_and_change(it => it.shape = shape) }

pub fn set_proofing(proofing: Proof) { let_go_and_change(it => it.proofing = proofing) }

// A size can be entered in the middle of a click. Letting go of the selected stroke then would
// change the controls above the field, and move whatever is under the pointer.
pub fn resize(dimension: Dimension, entry: Str) {
  if entry.trim().to_int() is some(size) and @design.resized(dimension, size) is some(resized) {
    change(:plain, it => it = resized)
  } else {
    toasts.show("{dimension.label} has to be a whole number from {dimension.range()}.")
  }
}

fn let_go_and_change(make_change: fn(edit Design)) {
  select(none)
  change(:plain, make_change)
}

// A change that makes no difference is no step, and one that breaks a limit is refused.
fn change(kind: StepKind, make_change: fn(edit Design)) {
  out_of_oven = baking.check_out_of_oven() else return
  var changed = copy @design
  make_change(edit changed)
  if changed == @design { return }
  fitting = check_fit(changed) catch misfit {
    toasts.show(misfit.advice())
    return
  }

  @steps.record(@design, kind)
  keeping.save(fitting, out_of_oven)
}

pub fn clear() { start_over(Design { ..@design, strokes: [] }) }

pub fn start_from(pattern: Pattern) {
  start_over(Design { ..pattern.design(), sizes: @design.sizes, proofing: @design.proofing })
}

pub fn bring_back() { start_over(keeping.kept_design) }

// Puts a whole design on the board, and keeps what was there if it's the baker's own.
fn start_over(next: Design) {
  select(none)
  if next == @design or not is_own_work(@design) { return change(:plain, it => it = next) }
  out_of_oven = baking.check_out_of_oven() else return
  own = known_to_fit(@design)
  if keeping.keep_and_replace(own, known_to_fit(next), out_of_oven) {
    @steps.record(own.design, if is_own_work(next) { :swap } else { :plain })
  }
}

pub fn undo_change() { undo_or_redo(:back) }

pub fn redo_change() { undo_or_redo(:forward) }

fn undo_or_redo(way: Way) {
  // Any step but a swap changes only the board.
  claim before keeping.keep_and_replace(_, _, _) {
    History.next_step(_, way) returned some(Step { kind: :swap, .. })
  }

  out_of_oven = baking.check_out_of_oven() else return
  select(none)
  step = @steps.next_step(way) else return
  (leaving, arriving) = (copy @design, known_to_fit(step.leads_to))

  // Both sides of a swap are the baker's own, but the proof of what's kept has to see that here.
  if step.kind == :swap and is_own_work(leaving) {
    if not keeping.keep_and_replace(known_to_fit(leaving), arriving, out_of_oven) { return }
  } else {
    keeping.save(arriving, out_of_oven)
  }

  @steps.take_step(way, leaving)
}

// Another tab has changed the design, and Undo mustn't erase its work.
pub fn forget_past() {
  @steps = History()
  select(none)
}
