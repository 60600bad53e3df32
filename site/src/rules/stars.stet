// A window earns a star for winning, and a winner can earn two more for craft.
import ./bead { glass_speed }
import ./commission { Commission, Verdict }
import ./play { Play }
import ./routes { Route }

// The window is twenty feet across.
const units_per_foot = 10.0

// An even pane is within this many people of an equal share.
const even_margin = 3

pub data Stars { is_won: Bool, is_even: Bool, is_thrifty: Bool }

pub fn Stars.count(self) -> Int {
  [@is_won, @is_even, @is_thrifty].count(is_earned => is_earned)
}

pub fn award(finished: Play, route: Route) -> Stars {
  claim never panics
  claim result.is_won == (finished.verdict() == some(Verdict.won))
  claim result.is_won or not (result.is_even or result.is_thrifty)

  is_won = finished.verdict() is some(:won)
  Stars {
    is_won,
    is_even: is_won and has_even_panes(finished),
    is_thrifty: is_won and spares_lead(finished, route),
  }
}

// A try that the apprentice began earns only the star for winning.
pub fn Stars.for_apprentice(self) -> Stars {
  claim result.is_won == @is_won and result.count() == (if @is_won { 1 } else { 0 })

  Stars { ..self, is_even: false, is_thrifty: false }
}

pub fn has_even_panes(finished: Play) -> Bool {
  (fewest, most) = even_range(finished.commission)
  finished.tallies().all(tally => fewest <= tally.total() <= most)
}

pub fn spares_lead(finished: Play, route: Route) -> Bool {
  feet_used(finished) <= feet_allowed(route)
}

pub fn even_range(order: Commission) -> (Int, Int) {
  share = order.voters.total() / order.panes
  (share - even_margin, share + even_margin)
}

pub fn feet_used(current: Play) -> Int {
  in_feet(F64(current.lines.sum(line => line.size - 1)) * glass_speed)
}

// This is a twentieth more than the length of the glazier's own route.
pub fn feet_allowed(route: Route) -> Int {
  var length = 0.0
  for cut in route {
    for i in 1..cut.size { length += cut[i - 1].distance_to(cut[i]) }
  }

  in_feet(length * 1.05)
}

fn in_feet(length: F64) -> Int { (length / units_per_foot).ceil().to_int_clamped() }
