import icons { Icon }
import site
import widgets/shortcuts
import widgets/toasts
import ./state/baking
import ./state/bench
import ./state/hand
import ./state/keeping
import ./views/board { Board }
import ./views/guide_sheet { GuideSheet }
import ./views/oven_panel { OvenPanel }
import ./views/scoring_panel { ScoringPanel }
import ./views/toolbar { OvenBar, ScoringBar }

const config = site.Config {
  base: "./",
  wasm: ["site/src/baking/oven", "site/src/painting/painter"],
}

// Baking never changes the saved design, or the kept one. Only four views' own controls can save
// one, and none of them works the oven's door. List no function here, since the oven could then
// call it too.
claim never uses keeping.save except [ScoringPanel, ScoringBar, Shortcuts, board.Canvas]
claim never uses keeping.keep_and_replace except [ScoringPanel, ScoringBar, Shortcuts]
claim never uses baking.start except [OvenDoor]
claim never uses baking.stop except [OvenDoor]
claim never uses Storage.set except [keeping.save, keeping.keep_and_replace]

// Nothing goes around the bench, which keeps Undo in step with the board.
claim never uses keeping.save except [bench.change, bench.start_over, bench.undo_or_redo]

type Command = undo | redo | remove | let_go

const commands: List<shortcuts.Command<Command>> = [
  shortcuts.Command { id: Command.undo, label: "Undo", keys: "mod+z" },
  shortcuts.Command { id: Command.redo, label: "Redo", keys: "mod+shift+z" },
  shortcuts.Command { id: Command.remove, label: "Remove", keys: "delete" },
  shortcuts.Command { id: Command.remove, label: "Remove", keys: "backspace" },
  shortcuts.Command { id: Command.let_go, label: "Let go", keys: "escape" },
]

var listener = shortcuts.Listener()

fn run(command: Command) {
  if baking.is_in_oven { return }
  hand.cancel()
  match command {
    :undo => bench.undo_change()
    :redo => bench.redo_change()
    :remove => bench.remove_selected()
    :let_go => bench.select(none)
  }
}

fn use_oven_door(click: PointerEvent) {
  // The second click of a double click would undo the first.
  if click.click_count > 1 { return }
  hand.cancel()
  bench.select(none)
  if baking.is_in_oven { baking.stop() } else { baking.start() }
}

view Page() {
  <Shortcuts>
    <div class="kitchen dark">
      <header>
        <h1>"Score the Rye Loaf"</h1>
        <p>"A real loaf gives you one try. Here you can cut, bake and cut again."</p>
      </header>
      <div class="stage">
        <Board/>
        if baking.is_in_oven { <OvenBar/> } else { <ScoringBar/> }
      </div>
      <div class="panel" tabindex="-1">
        <OvenDoor/>
        if baking.is_in_oven { <OvenPanel/> } else { <ScoringPanel/> }
      </div>
    </div>
    <GuideSheet/>
    <toasts.ToastList/>
  </Shortcuts>
}

view Shortcuts(children: view()) {
  <main on.keydown={if @listener.press(event, commands) is some(command) { run(command) }}>
    children()
  </main>
}

// This is one button, so that it keeps the focus as the loaf goes in and out.
view OvenDoor() {
  <button class="primary oven-door" on.click={use_oven_door(event)}>
    if baking.is_in_oven {
      <Icon name={icons.slice}/>"Back to the dough"
    } else {
      <Icon name={icons.flame}/>"Bake it"
    }
  </button>
}
