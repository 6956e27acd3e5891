// The bake that's being watched. This only ever reads the design.
import worker
import ../baking/oven { Bake, bake_minutes, rising_minutes, steps_a_minute }
import ../baking/report
import ../baking/trial { Trial }
import ../scoring/design { Design, Proof }
import ./bench

pub var is_in_oven = false

var trial = Trial.heating(Design {})

// The proof on show, which is never saved.
pub live proofing = @trial.proofing()

// This is none while the bake is being worked out.
pub live bake: Bake? = @trial.bake()

// The first bake to be ready starts the clock, and any other proof's takes it as it stands.
var has_clock_started = false

pub var minute = 0.0
pub var is_playing = false
pub var shows_mesh = false

// The name of the row of the report whose cuts are highlighted on the loaf.
pub var pointed_out: Text? = none

// The figures are read at each of the oven's steps, and not at every frame.
pub live last_reading = (@minute * steps_a_minute).floor() / steps_a_minute

pub live is_done = @minute == bake_minutes

// A design can't be saved without one of these, so nothing can change it during a bake.
pub check OutOfOven {}

pub fn check_out_of_oven() -> OutOfOven? {
  if @is_in_oven { none } else { OutOfOven {} }
}

pub fn start() { @is_in_oven = true }

pub fn stop() {
  @is_in_oven = false
  forget_bake()
}

fn forget_bake() {
  @trial = :heating(bench.design)
  @pointed_out = none
  @has_clock_started = false
  skip_to(0.0)
}

pub fn show_proofing(chosen: Proof) { @trial.choose(chosen) }

fn start_clock() {
  @has_clock_started = true
  if Window.matches_media("(prefers-reduced-motion: reduce)") {
    skip_to(bake_minutes)
  } else {
    play()
  }
}

pub fn play() {
  if @is_done { @minute = 0.0 }
  @is_playing = true
}

pub fn pause() { @is_playing = false }

pub fn skip_to(chosen_minute: F64) {
  pause()
  @minute = chosen_minute
}

pub fn show_mesh(is_shown: Bool) { @shows_mesh = is_shown }

pub fn toggle_pointing(name: Str) {
  @pointed_out = if @pointed_out == name { none } else { name }
}

task follow_dough {
  run while @is_in_oven
  restart on bench.design

  forget_bake()
}

// A bake that's no longer wanted is stopped, so it can't arrive late.
task work_out_bake {
  run while @is_in_oven and @trial is :heating(design)

  finished = await worker.run(() => oven.bake(design)) else oven.bake(design)
  @trial = :baked(finished)
  if @pointed_out is some(name) and not report.has_bloom(finished, name) { @pointed_out = none }
  if not @has_clock_started { start_clock() }
}

task run_clock {
  run while @is_playing and @bake is not none

  var last_frame = await Window.next_frame()
  while not @is_done {
    now = await Window.next_frame()

    // A hidden tab gets no frames, so a long gap counts as a short one.
    seconds = min(now - last_frame, 500.0) / 1000.0
    last_frame = now

    // The rise is the part worth watching, so the browning goes by faster.
    minutes_a_second = if @minute < rising_minutes { 6.0 } else { 11.0 }
    @minute = min(@minute + seconds * minutes_a_second, bake_minutes)
  }

  pause()
}
