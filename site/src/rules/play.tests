import ./helpers { Gesture }
import ./towns { conga_cross, little_pewter }

// Cuts from the top of the window to the bottom, which takes about six seconds.
pub fn halved() -> Play {
  var play = Play(little_pewter, :upset)
  play.advance(:inward)
  while not play.bead.is_on_frame() { play.advance(:ahead) }
  play
}

fn at_bell(take play: Play) -> Play {
  while not play.has_rung() { play.advance(:ahead) }
  play
}

test "a bead that stays on the frame leaves no line" {
  play = at_bell(Play(little_pewter, :fair))
  expect play.tick == 35 * 60 and play.lines.is_empty()
  expect play.verdict() == some(Verdict.wrong_pane_count)
}

test "a pane changes colour when the band marches into it" {
  play = halved()
  expect play.verdict() is none
  expect play.tallies() == [Tally { ruby: 14, amber: 5 }, Tally { ruby: 2, amber: 6 }]
  expect at_bell(play).tallies() == [Tally { ruby: 6, amber: 5 }, Tally { ruby: 10, amber: 6 }]
}

test "a warning is about the crowd at the bell, and not the crowd now" {
  expect halved().warnings() == [none, some(Flaw.too_many)]
}

test "whatever the bead does, the bell counts the whole town" (gestures: List<(Gesture, u8)>) {
  set_time_limit(120s)
  var play = Play(conga_cross, :upset)
  for (gesture, ticks) in gestures {
    for _ in 0..ticks { play.advance(gesture.steering()) }
  }

  tallies = at_bell(play).tallies()
  expect tallies.sum(tally => tally.ruby) == 21 and tallies.sum(tally => tally.amber) == 15
}

test "anyone who isn't under a line is counted on the side where they're seen" (
  delay: u8,
  x: i8,
  y: i8,
) {
  set_time_limit(120s)
  var play = Play(conga_cross, :upset)
  for _ in 0..2 * Int(delay) { play.advance(:ahead) }
  (from, aim) = (copy play.bead.at, Point(F64(x), F64(y)) * 0.4)
  play.advance(:toward(aim))
  play = at_bell(play)

  // The line is drawn 3 units wide.
  across = Point(from.y - aim.y, aim.x - from.x) / from.distance_to(aim)
  panes = play.glass.panes
  expect panes.count == 2
  for chip in play.crowd() {
    offset = (chip.at.x - aim.x) * across.x + (chip.at.y - aim.y) * across.y
    expect offset.abs() < 1.5
      or (panes.at(chip.at) == panes.at(aim + across * 9.0)) == (offset > 0.0)
  }
}
