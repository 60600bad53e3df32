// One try at a round, from the first tick to the bell.
import ./bead { Bead, Steering, ticks_per_second }
import ./commission { Commission, Flaw, Goal, Verdict }
import ./glass { Glass }
import ./grid { cell_at, cell_count, rim_is_frame, short_step_skips_no_cell }
import ./joints {
  are_joined, drops_at, is_in_any_joint, is_in_joint, is_on, keeps_its_joints, stays_joined,
}
import ./lines { are_sealed, show_the_lead }
import ./panes { Quorum }
import ./point { Point }
import ./tally { Chip, Tally, Vote, count_votes, counts_its_own, is_tally_of }
import ./town { Town }

// From when the countdown shows this, every pane that would crack has its warning.
pub const notice_seconds = 10

// From when it shows this, it's gold, and the clock takes over from the band.
const final_seconds = 5

pub type Play {
  pub readonly town: Town,
  pub readonly commission: Commission,
  pub readonly glass: Glass,
  pub readonly bead: Bead,
  // There's a line for each time that the bead left the frame.
  pub readonly lines: List<List<Point>> = [],
  // How many times the panes have been worked out afresh.
  pub readonly recuts: Int = 0,
  pub readonly tick: Int = 0,
}
  claim @town.asks_for(@commission)
  // Small or thin pieces are judged by where everyone stands at the bell, and by the round's own
  // limit.
  claim if @town.crowd_at(1.0) returns crowd {
    @glass.panes.quorum.cells == crowd.map(chip => cell_at(chip.at))
  }
  claim if @commission.fewest() returns fewest { @glass.panes.quorum.fewest == fewest }
  claim show_the_lead(@lines, @glass.lead)
  claim are_sealed(@lines, @bead)
  claim are_joined(@lines, @glass.lead)
  claim 0 <= @recuts <= @tick <= @town.bell_tick()
  claim @lines.sum(line => line.size - 1) <= @tick

pub fn Play.new(town: Town, goal: Goal) -> Play {
  claim never panics
  claim identical(result.town, town) and result.commission.goal == goal
  claim result.tick == 0 and result.lines.is_empty()

  order = town.commission(goal)
  quorum = Quorum {
    cells: town.crowd_at(1.0).map(chip => cell_at(chip.at)),
    fewest: order.fewest(),
  }

  Play { town, commission: order, glass: Glass(quorum), bead: Bead() }
}

pub fn Play.has_rung(self) -> Bool { @tick >= @town.bell_tick() }

// What the countdown shows.
pub fn Play.seconds_left(self) -> Int {
  claim 60 * (result - 1) < @town.bell_tick() - @tick <= 60 * result

  (@town.bell_tick() - @tick).ceil_div(ticks_per_second)
}

pub fn Play.is_in_final_seconds(self) -> Bool { @seconds_left() <= final_seconds }

// How much of the day has gone, from 0 to 1.
pub fn Play.time(self) -> F64 {
  if @has_rung() { 1.0 } else { F64(@tick) / F64(@town.bell_tick()) }
}

pub fn Play.crowd(self) -> List<Chip> { @town.crowd_at(@time()) }

pub fn Play.tallies(self) -> List<Tally> {
  claim never panics

  count_votes(@glass.panes, @crowd())
}

// The tallies that the bell would find, if no more lead were laid.
pub fn Play.tallies_at_bell(self) -> List<Tally> { count_votes(@glass.panes, @town.crowd_at(1.0)) }

// For each pane, why it would crack if no more lead were laid. This looks ahead to the bell, so a
// crowd that's only passing through doesn't make a flaw, and a crowd that has yet to arrive does.
pub fn Play.flaws(self) -> List<Flaw?> {
  claim result.size == @glass.panes.count
  claim every pane, flaw in result {
    any tally: Tally {
      is_tally_of(tally, @glass.panes, pane, @town.crowd_at(1.0))
        and flaw == @commission.flaw(tally)
    }
  }

  @tallies_at_bell().map(tally => @commission.flaw(tally))
}

// While there are panes still to cut, one with too many people is only waiting to be divided. The
// wait ends before the bell, so nothing waits in a result or in a plan's forecast.
fn Play.is_waiting(self, flaw: Flaw?) -> Bool {
  flaw is some(:too_many)
    and @glass.panes.count < @commission.panes
    and @seconds_left() > notice_seconds
}

// The flaws that the window shows as fractures and tags, and that the checklist says will crack.
pub fn Play.warnings(self) -> List<Flaw?> {
  spec can_wait = @glass.panes.count < @commission.panes and @seconds_left() > 10
  claim result.size == @glass.panes.count
  claim every pane, flaw in @flaws() {
    if can_wait and flaw == some(Flaw.too_many) {
      result[pane] is none
    } else {
      result[pane] == flaw
    }
  }

  @flaws().map(flaw => if @is_waiting(flaw) { none } else { flaw })
}

pub fn Play.crack_count(self) -> Int {
  claim never panics

  @warnings().count(warning => warning is not none)
}

pub fn Play.waiting_count(self) -> Int {
  claim never panics
  claim if @glass.panes.count < @commission.panes and @seconds_left() > 10 {
    result == @flaws().count(flaw => flaw == some(Flaw.too_many))
  } else {
    result == 0
  }

  @flaws().count(flaw => @is_waiting(flaw))
}

pub fn Play.verdict(self) -> Verdict? {
  claim never panics
  claim terminates
  claim if @has_rung() { result == some(@commission.judge(@tallies())) } else { result is none }

  if @has_rung() { @commission.judge(@tallies()) } else { none }
}

pub fn Play.advance(edit self, steering: Steering) {
  claim never panics
  claim terminates
  claim if old @has_rung() { identical(self, old self) } else { @tick == old @tick + 1 }
  claim identical(@town, old @town) and identical(@commission, old @commission)

  // Only the player's own lead can make a flaw or mend one. While panes may wait, that goes for
  // warnings too.
  claim if @glass.lead == old @glass.lead { @flaws() == old @flaws() }
  claim if @glass.lead == old @glass.lead and @seconds_left() > 10 {
    @warnings() == old @warnings()
  }

  // Fair warning: once the countdown shows 10, only lead changes a warning, right up to the bell.
  // There, the warnings are the cracks, as `warnings_come_true` says.
  claim if @glass.lead == old @glass.lead and old @seconds_left() <= 10 {
    @warnings() == old @warnings()
  }

  // The picture keeps its panes until they're recut.
  claim @recuts > old @recuts or @glass.keeps_panes_of(old @glass)

  // The bead moves at every tick, and lead is only ever added, under the bead or its joints.
  claim old @has_rung() or (old @bead.at).distance_to(@bead.at) >= 0.59
  claim every cell, is_lead in @glass.lead {
    is_lead == (old @glass.lead)[cell]
      or (is_lead and (cell == cell_at(@bead.at) or is_in_joint(@lines, @bead.at, cell)))
  }

  if @has_rung() { return }
  before = copy @bead
  @bead.roll(steering)
  @tick += 1
  if before.is_on_frame() and @bead.is_on_frame() { return }

  proof if before.is_on_frame() { rim_is_frame(before.at) }
  proof if @bead.is_on_frame() { rim_is_frame(@bead.at) }
  proof short_step_skips_no_cell(before.at, @bead.at)
  if before.is_on_frame() { @lines.push([before.at]) }
  @lines[@lines.size - 1].push(@bead.at)
  prove every point: Point {
    is_on(@lines, point)
      == (is_on(old @lines, point) or identical(point, before.at) or identical(point, @bead.at))
  }

  drops = drops_at(@lines, @bead.at)
  if @glass.pour_all(drops) { @recuts += 1 }
  proof keeps_its_joints(old @lines, @lines)
  prove every cell: Int {
    if is_in_joint(@lines, @bead.at, cell) { is_in_any_joint(@lines, cell) }
  }

  proof stays_joined(old @lines, @lines, @bead.at, drops, old @glass.lead, @glass.lead)
}

// The bell counts each resident once, in the pane where they stand, with the vote on the roll.
pub proof fn everyone_counts_once(play: Play) {
  require play.has_rung()
  claim if play.tallies() returns tallies {
    every pane, tally in tallies {
      is_tally_of(tally, play.glass.panes, pane, play.town.crowd_at(1.0))
    }
  }

  claim if play.tallies() returns tallies and play.town.roll() returns roll {
    tallies.sum(tally => tally.ruby) == roll.count(vote => vote == :ruby)
      and tallies.sum(tally => tally.amber) == roll.count(vote => vote == :amber)
  }
}

// A round's limits and fair shares are those of the town's own roll.
pub proof fn shares_come_from_the_roll(play: Play, people: Size) {
  claim if play.town.roll() returns roll
      and play.commission.fewest() returns fewest
      and play.commission.most() returns most {
    (fewest <= people <= most) == (roll.size <= 2 * play.town.panes * people <= 3 * roll.size)
  }

  claim if play.town.roll() returns roll
      and roll.size > 0
      and play.commission.fair_seats() returns seats {
    is_nearest_share(seats.ruby, play.town.panes, :ruby, roll)
      and is_nearest_share(seats.amber, play.town.panes, :amber, roll)
  }
}

spec fn is_nearest_share(seats: Int, panes: Int, colour: Vote, roll: [Vote]) -> Bool {
  2 * (seats * roll.size - roll.count(vote => vote == colour) * panes).abs() <= roll.size
}

// The panes that crack at the bell are exactly those that have a warning.
pub proof fn warnings_come_true(play: Play) {
  require play.has_rung()
  claim if play.warnings() returns warnings and play.tallies() returns tallies {
    warnings == tallies.map(tally => play.commission.flaw(tally))
  }

  claim if play.warnings() returns warnings and play.verdict() returns verdict {
    (if verdict == some(Verdict.cracked) { warnings.any(it => it is not none) })
      and (if verdict == some(Verdict.won) { warnings.all(it => it is none) })
  }
}

// No crack comes as a surprise. The checklist counts each pane that would crack just once, and a
// window with a waiting pane would lose anyway, for having too few panes.
pub proof fn waiting_hides_no_crack(play: Play) {
  claim if play.tallies_at_bell() returns at_bell
      and play.crack_count() returns cracks
      and play.waiting_count() returns waiting {
    cracks + waiting == at_bell.count(tally => play.commission.flaw(tally) is not none)
  }

  claim if play.tallies_at_bell() returns at_bell
      and play.waiting_count() returns waiting
      and waiting > 0 {
    play.commission.judge(at_bell) == :wrong_pane_count
  }
}

// Neither a loop nor a sliver can make a pane that's bound to crack for want of people.
pub proof fn no_small_or_thin_pane_has_too_few(play: Play, pane: Int) {
  require 0 <= pane < play.glass.panes.count
  claim if play.warnings() returns warnings and 0 < play.glass.panes.area(pane) < 350 {
    warnings[pane] != some(Flaw.too_few)
  }

  claim if play.warnings() returns warnings and play.glass.panes.is_thin(pane) {
    warnings[pane] != some(Flaw.too_few)
  }

  if play.town.crowd_at(1.0) returns crowd { counts_its_own(play.glass.panes, pane, crowd) }
}
