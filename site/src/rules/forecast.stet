// What the bell would find, if a plan were driven. It's worked out by driving it.
import ./bead { Bead }
import ./glazier { Glazier, after, the_bell_ends_it, ticks_add_up }
import ./play { Play }
import ./point { Point }
import ./rounds { Round }

// `missed` is the first pin that the bead doesn't get to, counting from 0.
pub data Forecast { play: Play, missed: Int? }

pub fn apprentice(pins: [Point]) -> Glazier { Glazier([pins]) }

pub fn foresee(round: Round, pins: [Point]) -> Forecast {
  claim never panics
  claim terminates
  claim result.play.has_rung() and identical(result.play.town, round.town)

  var play = Play(round.town, round.goal), driver = apprentice(pins)
  driver.drive(edit play, round.town.bell_tick())
  Forecast { missed: driver.first_missed(play.bead), play }
}

// The forecast's lines alone. This cuts no glass, so it's quick enough for every frame of a drag.
pub fn sketch(round: Round, pins: [Point]) -> List<List<Point>> {
  var rolling = Bead(), driver = apprentice(pins), lines = List<List<Point>>()
  for _ in 0..round.town.bell_tick() {
    before = copy rolling
    rolling.roll(driver.steer(before))
    if before.is_on_frame() and rolling.is_on_frame() { continue }
    if before.is_on_frame() { lines.push([before.at]) }
    lines[lines.size - 1].push(rolling.at)
  }

  lines
}

// However many ticks each frame has, the apprentice ends with the very play that was forecast.
pub proof fn the_forecast_comes_true(round: Round, pins: [Point], frames: [Size]) {
  require frames.sum() >= round.town.bell_tick()
  claim if foresee(round, pins) returns forecast
      and Play(round.town, round.goal) returns start
      and apprentice(pins) returns driver
      and after_frames(driver, start, frames) is some(end) {
    identical(end.1, forecast.play)
  }

  if Play(round.town, round.goal) returns start and apprentice(pins) returns driver {
    frames_add_up(driver, start, frames)
    the_bell_ends_it(driver, start, round.town.bell_tick(), frames.sum())
  }
}

// How things stand after a call of `Glazier.drive` for each frame.
spec fn after_frames(driver: Glazier, play: Play, frames: [Size]) -> (Glazier, Play)? {
  ticks = frames.last() else return (driver, play)
  before = try after_frames(driver, play, frames[..frames.size - 1])
  after(before.0, before.1, ticks)
}

proof fn frames_add_up(driver: Glazier, play: Play, frames: [Size]) {
  claim if after_frames(driver, play, frames) is some(end) {
    identical(some(end), after(driver, play, frames.sum()))
  }

  if frames.last() is some(last) {
    earlier = frames[..frames.size - 1]
    frames_add_up(driver, play, earlier)
    ticks_add_up(driver, play, earlier.sum(), last)
  }
}
