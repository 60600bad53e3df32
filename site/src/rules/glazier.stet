// The master glazier, who drives a route as a player would, by pointing at one place after another.
import ./bead { Bead, Steering }
import ./play { Play }
import ./point { Point }
import ./routes { Route }

pub type Glazier { aims: List<Point>, reached: Size = 0 }

pub fn Glazier.new(route: Route) -> Glazier { Glazier { aims: route.flat_map(cut => cut) } }

pub fn Glazier.steer(edit self, bead: Bead) -> Steering {
  claim never panics

  if @aims.get(@reached) is some(aim) and bead.has_reached(aim) { @reached += 1 }
  if @aims.get(@reached) is some(aim) { :toward(aim) } else { :ahead }
}

// The first aim that the bead hasn't got to, now that it has stopped here.
pub fn Glazier.first_missed(self, bead: Bead) -> Int? {
  for i in @reached..@aims.size {
    if not bead.has_reached(@aims[i]) { return i }
  }

  none
}

// Drives for this many ticks, or until the bell.
pub fn Glazier.drive(edit self, edit play: Play, ticks: Int) {
  claim never panics
  claim terminates
  claim identical(some((self, play)), after(old self, old play, ticks))
  claim identical(play.town, old play.town) and identical(play.commission, old play.commission)
  claim play.tick == min(old play.tick + max(ticks, 0), play.town.bell_tick())

  for done in 0..ticks {
    invariant identical(some((self, play)), after(old self, old play, done))
    invariant play.tick == min(old play.tick + done, play.town.bell_tick())

    play.advance(@steer(play.bead))
  }
}

// How things stand after so many ticks.
pub spec fn after(glazier: Glazier, play: Play, ticks: Int) -> (Glazier, Play)? {
  if ticks <= 0 { return (glazier, play) }
  before = try after(glazier, play, ticks - 1)
  one_tick_on(before.0, before.1)
}

// This is optional for the prover's sake, to which it's none if memory runs out.
fn one_tick_on(take glazier: Glazier, take play: Play) -> (Glazier, Play)? {
  play.advance(glazier.steer(play.bead))
  (glazier, play)
}

// It makes no difference how the ticks are shared out among frames.
pub proof fn ticks_add_up(glazier: Glazier, play: Play, first: Int, second: Int) {
  require first >= 0 and second >= 0
  claim if after(glazier, play, first) is some(between) {
    identical(after(between.0, between.1, second), after(glazier, play, first + second))
  }

  if second > 0 { ticks_add_up(glazier, play, first, second - 1) }
}

// Nor does it matter if the last frame runs on past the bell.
pub proof fn the_bell_ends_it(glazier: Glazier, play: Play, ticks: Int, more: Int) {
  require 0 <= ticks <= more
  claim if after(glazier, play, ticks) is some(sooner)
      and sooner.1.has_rung()
      and after(glazier, play, more) is some(later) {
    identical(later.1, sooner.1)
  }

  if more > ticks { the_bell_ends_it(glazier, play, ticks, more - 1) }
}
