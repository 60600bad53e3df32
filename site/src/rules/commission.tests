fn order(goal: Goal) -> Commission {
  Commission { goal, panes: 3, voters: Tally { ruby: 16, amber: 11 } }
}

fn verdict(goal: Goal, votes: [(Int, Int)]) -> Verdict {
  order(goal).judge(votes.map(((ruby, amber)) => Tally { ruby, amber }))
}

test "with an equal share of 9, a pane holds from 5 to 13" {
  flaws = [0, 4, 5, 13, 14].map(ruby => order(:fair).flaw(Tally { ruby }))
  expect flaws == [some(:too_few), some(:too_few), none, none, some(:too_many)]
}

test "the same window can't be both an upset and fair" {
  packed = [(10, 0), (3, 5), (3, 6)]
  expect verdict(:upset, packed) == :won and verdict(:fair, packed) == :wrong_result

  even = [(7, 2), (6, 3), (3, 6)]
  expect verdict(:fair, even) == :won and verdict(:upset, even) == :wrong_result
}

test "a clean sweep for the majority isn't fair" {
  expect verdict(:fair, [(5, 4), (5, 4), (6, 3)]) == :wrong_result
}

test "a tied pane goes to neither colour" {
  expect verdict(each(:upset, :fair), [(9, 1), (4, 4), (3, 6)]) == :wrong_result
}

test "a crack, or a pane too many or too few, loses whatever the result" {
  expect verdict(:upset, [(14, 0), (1, 5), (1, 6)]) == :cracked
  expect verdict(:upset, [(12, 1), (0, 4), (4, 6)]) == :cracked
  expect verdict(:upset, [(11, 0), (1, 4), (2, 4), (2, 3)]) == :wrong_pane_count
  expect verdict(:upset, [(16, 11)]) == :wrong_pane_count
}
