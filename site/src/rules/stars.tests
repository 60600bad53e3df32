import ./helpers { driven }
import ./point { Point }
import ./rounds { all }

test "all three stars can be earned in every round" {
  round = all[each(0..all.size)]
  expect award(driven(round, round.route), round.route).count() == 3
}

test "a lost round earns nothing, however neat it is" {
  expect award(driven(all[0], all[1].route), all[1].route).count() == 0
}

test "a line across the window is just over twenty feet" {
  across: Route = [[Point(0, -100), Point(0, 0), Point(0, 100)]]
  expect feet_used(driven(all[0], across)) == 21 and feet_allowed(across) == 21
}

test "a detour loses the star for thrift" {
  winding: Route = [
    [Point(8, -100), Point(0, -15), Point(100, 2)],
    [Point(-63, 78), Point(10, 20), Point(-30, -20), Point(-5, -70), Point(-64, -77)],
  ]
  expect award(driven(all[0], winding), all[0].route)
    == Stars { is_won: true, is_even: true, is_thrifty: false }
}

test "a pane of 13 holds where an equal share is 9, but loses the star for evenness" {
  lopsided: Route = [
    [Point(8, -100), Point(17, -19), Point(100, 2)],
    [Point(0, 100), Point(10, 76), Point(72, 6), Point(99, 14)],
  ]
  finished = driven(all[1], lopsided)
  expect even_range(finished.commission) == (6, 12)
  expect finished.tallies().map(tally => tally.total()) == [13, 8, 6]
  expect award(finished, lopsided) == Stars { is_won: true, is_even: false, is_thrifty: true }
}
