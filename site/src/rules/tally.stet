// Counts the votes in each pane.
import ./grid { cell_at }
import ./panes { Panes }
import ./point { Point }

pub table Vote | title: Str {
  ruby         | "Ruby"
  amber        | "Amber"
}

// A resident at one moment of the day.
pub data Chip { vote: Vote, at: Point }

// So many for each colour, which may be residents or panes.
pub data Tally { ruby: Int = 0, amber: Int = 0 }

pub fn Tally.total(self) -> Int { @ruby + @amber }

// A tie has no leader.
pub fn Tally.leader(self) -> Vote? {
  claim (result == some(Vote.ruby)) == (@ruby > @amber)
  claim (result == some(Vote.amber)) == (@amber > @ruby)

  if @ruby == @amber { return none }
  if @ruby > @amber { Vote.ruby } else { Vote.amber }
}

// Gives a tally for each pane.
pub fn count_votes(panes: Panes, crowd: [Chip]) -> List<Tally> {
  claim result.size == panes.count
  claim every pane, tally in result { is_tally_of(tally, panes, pane, crowd) }

  // However the lead runs, nobody is left out or counted twice.
  claim result.sum(tally => tally.ruby) == crowd.count(chip => chip.vote == :ruby)
  claim result.sum(tally => tally.amber) == crowd.count(chip => chip.vote == :amber)

  var tallies = List.filled(panes.count, Tally {})
  for done, chip in crowd {
    invariant every pane, tally in tallies { is_tally_of(tally, panes, pane, crowd[..done]) }

    // Each resident adds one to a single tally, so both colours' totals keep pace.
    invariant tallies.sum(tally => tally.amber) == crowd[..done].count(it => it.vote == :amber)
    invariant tallies.sum(tally => tally.ruby) == crowd[..done].count(it => it.vote == :ruby)

    edit here = tallies[panes.at(chip.at)]
    match chip.vote {
      :ruby => here.ruby += 1
      :amber => here.amber += 1
    }
  }

  tallies
}

// The tally has the votes of those who stand in this pane, and no others.
pub spec fn is_tally_of(tally: Tally, panes: Panes, pane: Int, crowd: [Chip]) -> Bool {
  tally.ruby == crowd.count(chip => chip.vote == :ruby and panes.at(chip.at) == pane)
    and tally.amber == crowd.count(chip => chip.vote == :amber and panes.at(chip.at) == pane)
}

// A pane's votes are at least those of the people on its own glass.
pub proof fn counts_its_own(panes: Panes, pane: Int, crowd: [Chip]) {
  claim crowd.map(chip => cell_at(chip.at)).count(cell => panes.in_cell(cell) == some(pane))
    <= crowd.count(chip => chip.vote == :ruby and panes.at(chip.at) == pane)
      + crowd.count(chip => chip.vote == :amber and panes.at(chip.at) == pane)

  if crowd.size > 0 { counts_its_own(panes, pane, crowd[..crowd.size - 1]) }
}

// How many panes each colour leads in.
pub fn count_seats(tallies: [Tally]) -> Tally {
  Tally {
    ruby: tallies.count(tally => tally.ruby > tally.amber),
    amber: tallies.count(tally => tally.amber > tally.ruby),
  }
}
