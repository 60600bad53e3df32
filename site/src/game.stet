// The state of the game, and the ways that it changes.
import ./camera
import ./pinboard
import ./progress
import ./rehearsal
import ./rules/advice { Driver }
import ./rules/bead { ticks_per_second }
import ./rules/cues { cues_since }
import ./rules/forecast { apprentice }
import ./rules/glazier { Glazier }
import ./rules/helm { Helm, Key }
import ./rules/play { Play }
import ./rules/point { Point }
import ./rules/rounds
import ./rules/stars
import ./sound

const hurry_factor = 8.0

pub type Phase = planning | driving | paused | rung
pub type Pourer = player | apprentice | glazier

pub var round_number = progress.first_unwon_round()
pub var try_number = 0
pub var current = Play(rounds.all[@round_number].town, rounds.all[@round_number].goal)
pub var phase = Phase.planning
pub var is_hurrying = false
pub var shows_chalk = false

// Who began this try, whoever has the bead now.
pub var pourer = Pourer.player

var controls = Helm()

// While the glazier or the apprentice has the bead, this steers in place of the controls.
var demonstrator: Glazier? = none

// The part of a tick that has passed but not been played. It starts at a half, so that at 60 frames
// a second a little jitter doesn't give some frames two ticks and others none.
var spare_ticks = 0.5

// The time of day that's on show, from 0 to 1.
pub live time = if @phase == :planning { rehearsal.time } else { @current.time() }

// The first town marks where everyone will be at the bell. After that, it's for the player to
// learn.
pub live shows_ghosts = @round_number < 2 or @shows_chalk or @is_watching

pub live round = rounds.all[@round_number]
pub live deserved = stars.award(@current, @round.route)
pub live earned = if @pourer == :apprentice { @deserved.for_apprentice() } else { @deserved }
pub live has_next_round = @round_number + 1 < rounds.all.size
pub live is_watching = @pourer == :glazier
live can_steer = @phase == :driving and not @is_watching
pub live aim = @controls.aim
pub live seconds_left = @current.seconds_left()
pub live is_in_final_seconds = @current.is_in_final_seconds()

// Who has the bead now.
pub live driver: Driver = match @pourer {
  :glazier => :glazier
  :apprentice if @demonstrator is not none => :apprentice(pinboard.forecast_verdict)
  else => :player
}

pub fn open_round(number: Int) {
  is_new = number != @round_number
  if is_new { @shows_chalk = false }
  @pourer = :player
  @demonstrator = none
  @round_number = number
  @try_number += 1
  @current = Play(@round.town, @round.goal)
  @phase = :planning
  if is_new { pinboard.load() }
  rehearsal.rewind()
  camera.cut_to_window()
  reset_controls()
}

pub fn restart() { open_round(@round_number) }

pub fn drive() {
  sound.warm_up()
  pinboard.put_back()
  pinboard.hide_cursor()
  if @phase is :planning | :paused { @phase = :driving }
}

pub fn watch_glazier() {
  restart()
  @pourer = :glazier
  @demonstrator = Glazier(@round.route)
  drive()
}

pub fn hand_to_apprentice() {
  if @phase != :planning or not pinboard.has_pins { return }
  @pourer = :apprentice
  @demonstrator = apprentice(pinboard.pins)
  drive()
}

pub fn toggle_chalk() { @shows_chalk = not @shows_chalk }

// This leaves the controls as they are, and they go on hearing what's moved or let go.
pub fn pause() {
  if @phase == :driving { @phase = :paused }
  pinboard.put_back()
  @is_hurrying = false
}

pub fn toggle_pause() {
  if @phase == :paused { drive() } else { pause() }
}

pub fn toggle_hurry() {
  if @phase == :driving { @is_hurrying = not @is_hurrying }
}

// Nothing that was held or aimed at carries over, as it would through a pause.
fn reset_controls() {
  pinboard.put_back()
  @controls = Helm()
  @is_hurrying = false
}

fn take_the_bead() {
  @demonstrator = none
  @is_hurrying = false
}

pub fn press(pointer: Int, at: Point) {
  if not @can_steer { return }
  take_the_bead()
  @controls.press(pointer, at)
}

pub fn key_down(key: Key) {
  if not @can_steer { return }
  take_the_bead()
  @controls.key_down(key)
}

pub fn drag(pointer: Int, to: Point) { @controls.drag(pointer, to) }
pub fn release(pointer: Int) { @controls.release(pointer) }
pub fn key_up(key: Key) { @controls.key_up(key) }

pub fn pass_time(seconds: F64) {
  match @phase {
    :planning => rehearsal.pass_time(seconds)
    :driving => run_ticks(if @is_hurrying { seconds * hurry_factor } else { seconds })
    :paused => return
    :rung => camera.pass_time(seconds)
  }
}

fn run_ticks(seconds: F64) {
  (last_tick, last_panes) = (@current.tick, @current.glass.panes.count)
  @spare_ticks += seconds * F64(ticks_per_second)
  ticks = @spare_ticks.floor().to_int_clamped()
  @spare_ticks -= F64(ticks)
  if edit @demonstrator is some(demonstrator) {
    demonstrator.drive(edit @current, ticks)
  } else {
    for _ in 0..ticks { @current.advance(@controls.steer(@current.bead)) }
  }

  for cue in cues_since(@current, last_tick, last_panes) { sound.make(cue) }
  if @current.has_rung() { ring() }
}

fn ring() {
  @phase = :rung
  if not @is_watching { progress.record(@round, @earned.count()) }
  camera.begin_finale()
  reset_controls()
}

// Nobody should lose a round while they're looking at another window. What they let go there is
// never heard, so leaving counts as letting go.
task pause_when_away {
  loop {
    await Window.wait_for(["blur", "visibilitychange"])
    pause()
    @controls.release_all()
  }
}
