// The strip of controls under the board.
import icons { Icon }
import ../state/bench

pub view ScoringBar() {
  <div class="toolbar">
    <p>"Drag across the dough to cut it. Tap a cut to change it."</p>
    <button class="ghost" disabled={not bench.can_undo} on.click={bench.undo_change()}>
      <Icon name={icons.undo_2}/>"Undo"
    </button>
    <button class="ghost" disabled={not bench.can_redo} on.click={bench.redo_change()}>
      <Icon name={icons.redo_2}/>"Redo"
    </button>
    <button class="ghost" disabled={bench.cuts.is_empty()} on.click={bench.clear()}>
      <Icon name={icons.eraser}/>"Fresh dough"
    </button>
  </div>
}
