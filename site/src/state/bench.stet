// The design that's being worked on, and the last of the baker's own that was replaced. They're
// saved at each change, and only this file can change them.
import storage
import extra/undo
import widgets/toasts
import ../scoring/cuts { cuts_of }
import ../scoring/design { Design, Dimension, Proof, Shape, Stroke, Style }
import ../scoring/footprint { footprint_of }
import ../scoring/limits { Fitting, check_fit, read_design }
import ../scoring/patterns { Pattern, is_own_work }
import ./baking { OutOfOven }

live saved = storage.slot(
  "design",
  Pattern.harvest.design(),
  from_text: read_design,
  on.outside_change: forget_past(),
)

// This is uncut dough until a design has been kept.
live kept = storage.slot("kept", Design {}, from_text: read_design)

var history = undo.History<Design>.new(max_steps: 200)

pub var next_style = Style {}

// The position in the design of the stroke that's being edited.
pub var selected: Int? = none

// All that's done to a stroke while it's selected is one step for Undo, however far a slider goes.
var is_step_open = false

pub live design = @saved.value
pub live footprint = footprint_of(@design)
pub live cuts = cuts_of(@design)

pub live style = if @selected is some(index) and @design.strokes.get(index) is some(stroke) {
  stroke.style
} else {
  @next_style
}

pub live can_undo = @history.can_undo()
pub live can_redo = @history.can_redo()
pub live can_bring_back = not @kept.is_unreadable and is_own_work(@kept.value)

fn save(changed: Fitting, _: OutOfOven) {
  @saved.set(changed.design)

  // If there was no room to store the kept design, there may be now.
  if @kept.has_failed { @kept.set(@kept.value) }
}

fn keep(replaced: Fitting, _: OutOfOven) {
  // Browsing the classics never disturbs what's kept.
  proved require is_own_work(replaced.design)

  @kept.set(replaced.design)
}

// Another tab has changed the design, and Undo mustn't erase its work.
fn forget_past() {
  @history.clear()
  select(none)
}

fn change(make_change: fn(edit Design), keeps_selection: Bool = false) {
  out_of_oven = baking.check_out_of_oven() else return
  if not keeps_selection { select(none) }
  var changed = copy @design
  make_change(edit changed)
  if changed == @design { return }
  fitting = check_fit(changed) catch misfit {
    toasts.show(misfit.advice())
    return
  }

  if not @is_step_open { @history.record(@design) }
  @is_step_open = keeps_selection
  save(fitting, out_of_oven)
}

pub fn add(strokes: [Stroke]) { change(it => it.add(strokes)) }

// Puts a whole design on the board, and keeps what was there if it's the baker's own.
fn start_over(next: Design) {
  out_of_oven = baking.check_out_of_oven() else return
  replaces_own_work = next != @design and is_own_work(@design)
  if replaces_own_work { keep(known_to_fit(@design), out_of_oven) }
  change(it => it = next)

  // The only stored copy has just been saved over, so it's put back.
  if replaces_own_work and @kept.has_failed and not @saved.has_failed {
    undo_change()
    toasts.show("This browser has no room to keep your design, so it stays on the board.")
  }
}

pub fn clear() { start_over(Design { ..@design, strokes: [] }) }

pub fn start_from(pattern: Pattern) {
  start_over(Design { ..pattern.design(), sizes: @design.sizes, proofing: @design.proofing })
}

pub fn bring_back() { start_over(@kept.value) }

pub fn set_shape(shape: Shape) { change(it => it.shape = shape) }

pub fn resize(dimension: Dimension, entry: Str) {
  if entry.trim().to_int() is some(size) and @design.resized(dimension, size) is some(resized) {
    change(it => it = resized)
  } else {
    toasts.show("{dimension.label} has to be a whole number from {dimension.range()}.")
  }
}

pub fn set_proofing(proofing: Proof) { change(it => it.proofing = proofing) }

pub fn select(stroke: Int?) {
  if stroke != @selected { @is_step_open = false }
  @selected = stroke
}

// Changes the selected stroke, or else the one that will be drawn next.
pub fn restyle(make_change: fn(edit Style)) {
  var changed = @style
  make_change(edit changed)
  if @selected is some(index) {
    change(it => it.restyle(index, changed), keeps_selection: true)
  } else {
    @next_style = changed
  }
}

pub fn remove_selected() {
  if @selected is some(index) { change(it => it.remove(index)) }
}

pub fn undo_change() {
  claim never uses keep

  out_of_oven = baking.check_out_of_oven() else return
  select(none)
  var earlier = copy @design
  if @history.undo(edit earlier) { save(known_to_fit(earlier), out_of_oven) }
}

pub fn redo_change() {
  claim never uses keep

  out_of_oven = baking.check_out_of_oven() else return
  select(none)
  var later = copy @design
  if @history.redo(edit later) { save(known_to_fit(later), out_of_oven) }
}

fn known_to_fit(version: Design) -> Fitting {
  check_fit(version) catch _ { panic("every design that has been on the board fitted") }
}
