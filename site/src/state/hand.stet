// The cut that's being made, from when the blade goes down until it's lifted.
import ../scoring/cuts { Cut, cuts_of, stroke_near }
import ../scoring/design { Design, Stroke }
import ../scoring/geometry { Point }
import ../scoring/tracing { trails_of }
import ./baking
import ./bench

// `holder` is the id of the pointer that has the blade, so that a second finger can't jog it.
data Gesture { holder: Int, track: List<Point> }

// No pointer has this id.
const keyboard = -2

var gesture: Gesture? = none

// Where the arrow keys have put the blade, while they're in use.
pub var aim: Point? = none

// What would be cut if the blade were lifted now.
pub live pending = pending_cuts()

fn pending_cuts() -> List<Cut> {
  held = @gesture else return []
  cuts_of(Design { ..bench.design, strokes: strokes_of(held) })
}

fn strokes_of(held: Gesture) -> List<Stroke> {
  trails_of(bench.footprint, held.track).map(trail => Stroke { trail, style: bench.next_style })
}

pub fn press(holder: Int, at: Point) {
  if holder != keyboard { stop_aiming() }
  if @gesture is none and not baking.is_in_oven { @gesture = Gesture { holder, track: [at] } }
}

pub fn move(holder: Int, at: Point, is_ruled: Bool = false) {
  if edit @gesture is some(held) and held.holder == holder {
    if is_ruled { held.track.truncate(1) }
    held.track.push(at)
  }
}

pub fn lift(holder: Int) {
  if @gesture?.holder != holder { return }
  held = @gesture.take() else return
  strokes = strokes_of(held)
  if strokes.is_empty() {
    bench.select(stroke_near(bench.cuts, held.track[0], bench.selected))
  } else {
    bench.add(strokes)
  }
}

pub fn cancel() { @gesture = none }

pub fn drop(holder: Int) {
  if @gesture?.holder == holder { cancel() }
}

// The cut runs straight to the blade from its last bend. `bends` leaves one where the blade was.
pub fn nudge(by: Point, bends: Bool) {
  at = bench.footprint.kept_on_top((@aim else Point.zero()) + by)
  @aim = at
  if edit @gesture is some(held) and held.holder == keyboard {
    if not bends and held.track.size > 1 { _ = held.track.pop() }
    held.track.push(at)
  }
}

pub fn lower_or_lift() {
  at = @aim else Point.zero()
  @aim = at
  if @gesture is none { press(keyboard, at) } else { lift(keyboard) }
}

pub fn stop_aiming() {
  @aim = none
  drop(keyboard)
}

// A button that's let go in another window is never reported.
task cancel_on_leaving {
  loop {
    await Window.wait_for(["blur"])
    cancel()
  }
}
