// The steps that Undo and Redo can take.
import extra/undo
import ../scoring/design { Design }

pub type Way = back | forward

pub type StepKind =
  | plain
  | restyling  // A change to the stroke that's lit.
  | swap       // One of the baker's own designs in place of another, which is kept.

// `leads_to` is what the step puts on the board: the earlier design for Undo, or the later one for
// Redo.
pub data Step { leads_to: Design, kind: StepKind }

pub type History {
  // They're frozen so that `next_step` can copy the list without copying the designs.
  steps: undo.History<Frozen<Step>>,
  is_restyling: Bool = false,
}

pub fn History.new() -> History { History { steps: undo.History.new(max_steps: 200) } }

pub fn History.can_undo(self) -> Bool { @steps.can_undo() }

pub fn History.can_redo(self) -> Bool { @steps.can_redo() }

// Notes a change that has been made to `before`. A run of restylings is one step, however far a
// slider goes.
pub fn History.record(edit self, before: Design, kind: StepKind) {
  joins_last_step = kind == :restyling and @is_restyling
  if not joins_last_step { @steps.record(Frozen.of(Step { leads_to: before, kind })) }
  @is_restyling = kind == :restyling
}

// The next restyling will be a step of its own.
pub fn History.end_restyling(edit self) { @is_restyling = false }

// This only looks, since the step may yet be refused.
pub fn History.next_step(self, way: Way) -> Step? {
  var scratch = copy self
  scratch.exchange(way, Step { leads_to: Design {}, kind: :plain })
}

// Notes that the next step has been taken, so that the other way now leads to `left`.
pub fn History.take_step(edit self, way: Way, left: Design) {
  step = @next_step(way) else panic("only a step that's there can be taken")
  _ = @exchange(way, Step { leads_to: left, kind: step.kind })
  @end_restyling()
}

// Takes out the next step, and leaves `way_back` as the first in the other direction.
fn History.exchange(edit self, way: Way, way_back: Step) -> Step? {
  var step = Frozen.of(way_back)
  has_moved = match way {
    :back => @steps.undo(edit step)
    :forward => @steps.redo(edit step)
  }

  if has_moved { step.value } else { none }
}
