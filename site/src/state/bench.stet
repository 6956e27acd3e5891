// The design that's being worked on. It's saved at each change, and only this file can change it.
import json
import storage
import extra/undo
import widgets/toasts
import ../scoring/cuts { cuts_of, is_overcrowded, max_cuts }
import ../scoring/design { Design, Stroke, Style, Trail }

live saved =
  storage.slot("design", Design {}, from_text: read_design, on.outside_change: forget_past())

var history = undo.History<Design>.new(max_steps: 200)

pub var next_style = Style {}

pub live design = @saved.value
pub live cuts = cuts_of(@design)
pub live can_undo = @history.can_undo()
pub live can_redo = @history.can_redo()

fn read_design(text: Str) -> Design? {
  found = try json.try_decode<Design>(text)
  if is_overcrowded(found) { none } else { found }
}

fn save(changed: Design) { @saved.set(changed) }

// Another tab has changed the design, and Undo mustn't erase its work.
fn forget_past() { @history.clear() }

fn change(make_change: fn(edit Design)) {
  var changed = copy @design
  make_change(edit changed)
  if changed == @design { return }
  if is_overcrowded(changed) {
    toasts.show("A loaf has room for {max_cuts} cuts. Remove some, or use fewer repeats.")
    return
  }

  @history.record(@design)
  save(changed)
}

pub fn cut_along(trail: Trail) {
  stroke = Stroke { trail, style: @next_style }
  change(it => it.add(stroke))
}

pub fn clear() { change(it => it.strokes.clear()) }

pub fn undo_change() {
  var earlier = copy @design
  if @history.undo(edit earlier) { save(earlier) }
}

pub fn redo_change() {
  var later = copy @design
  if @history.redo(edit later) { save(later) }
}
