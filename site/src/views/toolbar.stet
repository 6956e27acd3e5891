// The strip of controls under the board.
import icons { Icon }
import ../baking/oven { bake_minutes }
import ../state/baking
import ../state/bench
import ../state/hand

fn hint() -> Text {
  if hand.aim is not none {
    return "Arrows move the blade, and Shift bends. Space lowers and lifts."
  }

  if bench.selected is not none { return "The controls now change the cut that's lit." }
  if bench.style.motif != :line { return "Drag out a stem, from its base to its tip." }
  "Drag across the dough to cut it. Tap a cut to change it."
}

pub view ScoringBar() {
  <div class="toolbar">
    <p aria-live="polite">{hint()}</p>
    <button class="ghost" disabled={not bench.can_undo} on.click={bench.undo_change()}>
      <Icon name={icons.undo_2}/>"Undo"
    </button>
    <button class="ghost" disabled={not bench.can_redo} on.click={bench.redo_change()}>
      <Icon name={icons.redo_2}/>"Redo"
    </button>
    <button class="ghost" disabled={bench.cuts.is_empty()} on.click={bench.clear()}>
      <Icon name={icons.eraser}/>"Fresh dough"
    </button>
  </div>
}

pub view OvenBar() {
  <div class="toolbar">
    <button
      class="ghost play"
      disabled={baking.bake is none}
      on.click={if baking.is_playing { baking.pause() } else { baking.play() }}
    >
      if baking.is_playing {
        <Icon name={icons.pause}/>"Pause"
      } else if baking.is_done {
        <Icon name={icons.rotate_ccw}/>"Replay"
      } else {
        <Icon name={icons.play}/>"Play"
      }
    </button>
    <input
      type="range"
      aria-label="Minutes in the oven"
      min="0"
      max={bake_minutes}
      step="0.5"
      disabled={baking.bake is none}
      value={baking.minute}
      on.input={baking.skip_to(value)}
    />
    <output aria-live="off">"{baking.minute.floor()} min"</output>
  </div>
}
