import ./helpers { three_bands }

test "each resident is counted where they stand, even on the lead" {
  tallies = count_votes(three_bands().panes, [
    Chip { vote: :ruby, at: Point(0, -60) },
    Chip { vote: :amber, at: Point(0, -60) },
    Chip { vote: :amber, at: Point(20, -29.9) },
    Chip { vote: :ruby, at: Point(0, 99.9) },
  ])
  expect tallies == [Tally { ruby: 1, amber: 2 }, Tally {}, Tally { ruby: 1 }]
  expect count_seats(tallies) == Tally { ruby: 1, amber: 1 }
}

expect count_votes(three_bands().panes, []) == [Tally {}, Tally {}, Tally {}]
