// A town and its carnival day.
import ./bead { ticks_per_second }
import ./commission { Commission, Goal, PaneCount }
import ./grid { cell_count }
import ./outing { Outing }
import ./tally { Chip, Tally, Vote }

// Some residents who spend the day together.
pub data Party { votes: List<Vote>, outing: Outing }

// `seconds` is how long the day lasts. There has to be someone for each pane, and room for them
// all.
pub data Town { name: Text, story: Text, panes: PaneCount, seconds: u8, parties: List<Party> }
  where panes <= parties.flat_map(party => party.votes).size <= cell_count

pub fn Town.bell_tick(self) -> Int { Int(@seconds) * ticks_per_second }

// The electoral roll, which has each resident's vote.
pub fn Town.roll(self) -> List<Vote> { @parties.flat_map(party => party.votes) }

// Where everyone stands. `time` runs from 0 at the start to 1 at the bell.
pub fn Town.crowd_at(self, time: F64) -> List<Chip> {
  // At every moment of the day, the same people are in town, with the same votes.
  claim result.map(chip => chip.vote) == @roll()

  var crowd = List<Chip>()
  for done, party in @parties {
    invariant crowd.map(chip => chip.vote) == @parties[..done].flat_map(it => it.votes)

    crowd.append(party.members_at(time))
  }

  crowd
}

pub fn Party.members_at(self, time: F64) -> List<Chip> {
  claim result.map(chip => chip.vote) == @votes

  List.filled_by(@votes.size, member => {
    Chip { vote: @votes[member], at: @outing.place(member, @votes.size, time) }
  })
}

pub fn Town.commission(self, goal: Goal) -> Commission {
  claim result.goal == goal and @asks_for(result)

  roll = @roll()
  voters = Tally {
    ruby: roll.count(vote => vote == :ruby),
    amber: roll.count(vote => vote == :amber),
  }

  Commission { goal, panes: @panes, voters }
}

// The commission is for this town's number of panes, and its voters are the people on the roll.
pub spec fn Town.asks_for(self, order: Commission) -> Bool {
  votes = @parties.flat_map(party => party.votes)
  order.panes == @panes
    and order.voters.ruby == votes.count(vote => vote == :ruby)
    and order.voters.amber == votes.count(vote => vote == :amber)
    and order.voters.ruby + order.voters.amber == votes.size
}
