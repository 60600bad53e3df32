// Drives each route by keys alone, which turn the bead over three times as widely as a pointer.
import math { pi, tau }
import random { Rng }
import ./helm { Helm, Key }
import ./play { Play }
import ./rounds { Round, all }
import ./stars { award }

type Driver { play: Play, helm: Helm, rng: Rng }

// Holds a key, or none, for about a tenth of a second. Nobody is asked for a shorter tap.
fn Driver.hold(edit self, key: Key?) {
  if key is some(held) { @helm.key_down(held) }
  for _ in 0..5 + @rng.below(3) { @play.advance(@helm.steer(@play.bead)) }
  if key is some(held) { @helm.key_up(held) }
}

fn turn_from(angle: F64, to: Point) -> F64 { (to.angle() - angle + pi).floor_mod(tau) - pi }

fn key_for(turn: F64) -> Key {
  if turn < 0.0 { :left } else { :right }
}

fn Driver.leave_frame_near(edit self, start: Point) {
  while not @play.has_rung() and @play.bead.at.distance_to(start) > 4.6 {
    @hold(key_for(turn_from(@play.bead.at.angle(), start)))
  }

  @hold(Key.inward)
}

// Steers for a mark that slides along the cut, a little way ahead of the bead.
fn Driver.follow(edit self, cut: [Point]) {
  for i in 1..cut.size {
    for step in 0..=100 {
      mark = cut[i - 1].toward(cut[i], F64(step) / 100.0)
      while not @play.has_rung() and @play.bead.at.distance_to(mark) > 14.0 {
        :on_glass(heading) = @play.bead.course else return
        turn = turn_from(heading, mark - @play.bead.at)
        @hold(if turn.abs() < 0.15 { none } else { key_for(turn) })
      }
    }
  }

  while not @play.has_rung() and not @play.bead.is_on_frame() { @hold(none) }
}

fn driven_by_keys(round: Round, seed: Int) -> Play {
  var driver = Driver { play: Play(round.town, round.goal), helm: Helm(), rng: random.new(seed) }
  for cut in round.route {
    // They think for two seconds before each cut.
    for _ in 0..20 { driver.hold(none) }
    driver.leave_frame_near(cut[0])
    driver.follow(cut)
  }

  expect round.town.bell_tick() - driver.play.tick > 5 * 60
  while not driver.play.has_rung() { driver.hold(none) }
  driver.play
}

test "a player with only the keys has time to spare, and earns every star twenty times in twenty" {
  set_time_limit(120s)
  round = all[each(0..all.size)]
  awards = List.filled_by(20, seed => award(driven_by_keys(round, seed), round.route))
  expect awards.count(earned => earned.count() == 3) == 20
}
