import ./rules/helpers { band_loop, bottom_cut, counts, driven, fountain_cut, halved }
import ./rules/point { Point }
import ./rules/rounds { all }

expect [0, 25, 26].map(pane_name) == ["A", "Z", "27"]
expect warning(:too_many, Tally { ruby: 10, amber: 6 }) == "16 at the bell: too many"
expect warning(:too_few, Tally { ruby: 1, amber: 3 }) == "4 at the bell: too few"
expect crack_standing(0, 0) == "0 will crack"
expect crack_standing(2, 0) == "2 will crack"
expect crack_standing(0, 2) == "2 to divide"
expect crack_standing(1, 2) == "1 will crack, 2 to divide"

test "each result is explained with its own figures" {
  (upset, fair) = (all[0], all[1])
  expect outcome(driven(upset, upset.route)) == Outcome {
    headline: "Amber steals it!",
    reason: "The panes went ruby 1, amber 2. Only 11 of 27 voted amber.",
  }

  expect outcome(driven(upset, fair.route)) == Outcome {
    headline: "No upset this year",
    reason: "The panes went ruby 2, amber 1. Amber needed more than ruby.",
  }

  expect outcome(driven(fair, fair.route)).headline == "Fair and square!"
  expect outcome(driven(fair, [band_loop, fountain_cut])).headline == "Fair and square!"
  expect outcome(driven(fair, upset.route)) == Outcome {
    headline: "That wasn't fair",
    reason: "The panes went ruby 1, amber 2. Fair would be ruby 2, amber 1.",
  }
}

test "a cross makes a pane too many, and an empty corner cracks" {
  down: List<Point> = [Point(0, -100), Point(0, 0), Point(0, 100)]
  crossed = driven(all[0], [down, [Point(-100, 0), Point(0, 0), Point(100, 0)]])
  expect outcome(crossed)
    == Outcome { headline: "Too many panes", reason: "The town asked for 3 panes, and got 4." }
  expect advice(crossed, :player) == "As things stand, that's too many panes. Start again?"
  expect advice(crossed, :apprentice(crossed.verdict())) == advice(crossed, :player)

  cornered = driven(all[0], [down, [Point(-95, -31), Point(-55, -55), Point(-31, -95)]])
  expect outcome(cornered) == Outcome {
    headline: "The glass cracked",
    reason: "Each pane had to hold 5 to 13 people, and 2 didn't.",
  }
}

// Halves the window, and then crosses that line from the left or the right, without landing.
fn crossed_from(side: Point) -> Play {
  var current = halved()
  for aim in [side, side * -0.2] {
    while not current.bead.has_reached(aim) { current.advance(:toward(aim)) }
  }

  current
}

test "a bead that has closed the last pane in mid-glass isn't said to be on the frame" {
  expect advice(crossed_from(Point(100, 0)), :player)
    == "That's every pane, so don't close another."
}

test "a crack is named while the bead is still on the glass" {
  expect advice(crossed_from(Point(-100, 0)), :player)
    == "As things stand, pane A will crack. Start again?"
}

test "with every pane cut, the advice names the first that will crack" {
  current = driven(all[0], [bottom_cut, fountain_cut])
  expect counts(current) == ["11/5", "2/6", "3/0"]
  expect advice(current, :player) == "As things stand, pane A will crack. Start again?"
}

test "with panes still to cut, the advice names the first that has too few people" {
  current = driven(all[0], [bottom_cut])
  expect counts(current) == ["13/11", "3/0"]
  expect advice(current, :player) == "As things stand, pane B will crack. Start again?"
}

test "a pane with too many people isn't given up while it can still be divided" {
  current = driven(all[0], [fountain_cut])
  expect counts(current) == ["14/5", "2/6"] and current.warnings() is [some(:too_many), none]
  expect advice(current, :player).starts_with("Press on the frame")
}

test "nobody is told to wait while the apprentice has the bead" {
  finished = driven(all[0], all[0].route)
  expect advice(finished, :player)
    == "That's every pane. Leave the bead on the frame, and wait or hurry to the bell."
  expect advice(finished, :apprentice(finished.verdict()))
    == "The apprentice has the bead. Steer to take over."
}
