// What a round asks for, and whether a window delivers it.
import ./tally { Tally, count_seats }

// Amber is the minority in every town, so an upset is a win for amber.
pub type Goal = upset | fair

pub type PaneCount = Int where it >= 1

// `voters` has the whole town's votes.
pub data Commission { goal: Goal, panes: PaneCount, voters: Tally }

pub table Flaw | words: Str {
  too_few      | "too few"
  too_many     | "too many"
}

pub type Verdict = won | wrong_pane_count | cracked | wrong_result

// A pane may hold from half of an equal share of the town to one and a half shares.
pub fn Commission.fewest(self) -> Int { @voters.total().ceil_div(2 * @panes) }
pub fn Commission.most(self) -> Int { (3 * @voters.total()).floor_div(2 * @panes) }

// Why a pane with this tally cracks, if it does.
pub fn Commission.flaw(self, tally: Tally) -> Flaw? {
  spec half_shares = 2 * @panes * (tally.ruby + tally.amber)
  claim (result is none) == (@voters.total() <= half_shares <= 3 * @voters.total())
  claim (result == some(Flaw.too_few)) == (half_shares < @voters.total())
  claim if result == some(Flaw.too_many) { half_shares > 3 * @voters.total() }

  // Nobody is told to take people out of an empty pane, or has a crack within the limits on show.
  claim if half_shares == 0 and @voters.total() > 0 { result == some(Flaw.too_few) }
  claim (result is none) == (@fewest() <= tally.ruby + tally.amber <= @most())

  if tally.total() < @fewest() { return Flaw.too_few }
  if tally.total() > @most() { return Flaw.too_many }
  none
}

// Each colour's share of the panes is its share of the town, to the nearest pane.
pub fn Commission.fair_seats(self) -> Tally {
  require @voters.total() > 0
  claim result.ruby + result.amber == @panes
  claim 2 * (result.amber * @voters.total() - @voters.amber * @panes).abs() <= @voters.total()

  amber = (2 * @voters.amber * @panes + @voters.total()).floor_div(2 * @voters.total())
  Tally { ruby: @panes - amber, amber }
}

pub fn Commission.is_met_by(self, seats: Tally) -> Bool {
  match @goal {
    :upset => seats.amber > seats.ruby
    :fair => seats == @fair_seats()
  }
}

pub fn Commission.judge(self, tallies: [Tally]) -> Verdict {
  spec ruby_panes = tallies.count(tally => tally.ruby > tally.amber)
  spec amber_panes = tallies.count(tally => tally.amber > tally.ruby)
  spec is_sound = tallies.size == @panes and (every tally in tallies { @flaw(tally) is none })
  claim if result == :won { is_sound }
  claim if result == :won and @voters.total() > 0 {
    every tally in tallies { tally.ruby + tally.amber > 0 }
  }

  claim if is_sound and @goal == :upset { (result == :won) == (amber_panes > ruby_panes) }
  claim if is_sound and @goal == :fair {
    (result == :won) == (ruby_panes == @fair_seats().ruby and amber_panes == @fair_seats().amber)
  }

  // The reason for a loss is the first of these that is true.
  claim (result == :wrong_pane_count) == (tallies.size != @panes)
  claim (result == :cracked) == (tallies.size == @panes and not is_sound)
  claim (result == :wrong_result) == (is_sound and result != :won)

  if tallies.size != @panes { return :wrong_pane_count }
  if tallies.any(tally => @flaw(tally) is not none) { return :cracked }
  if @is_met_by(count_seats(tallies)) { :won } else { :wrong_result }
}
