import ./cues { cues_since }
import ./glazier { Glazier }
import ./helpers {
  Gesture, band_loop, bottom_cut, counts, driven, edge_cut, fountain_cut, halved, pour_line,
}
import ./rounds { all }
import ./towns { conga_cross, little_pewter }

fn at_bell(take play: Play) -> Play {
  while not play.has_rung() { play.advance(:ahead) }
  play
}

test "a bead that stays on the frame leaves no line" {
  play = at_bell(Play(little_pewter, :fair))
  expect play.tick == 35 * 60 and play.lines.is_empty()
  expect play.verdict() == some(Verdict.wrong_pane_count)
}

test "a pane changes colour when the band marches into it" {
  play = halved()
  expect play.verdict() is none
  expect play.tallies() == [Tally { ruby: 14, amber: 5 }, Tally { ruby: 2, amber: 6 }]
  expect at_bell(play).tallies() == [Tally { ruby: 6, amber: 5 }, Tally { ruby: 10, amber: 6 }]
}

test "a flaw is about the crowd at the bell, and not the crowd now" {
  expect halved().flaws() == [none, some(Flaw.too_many)]
}

test "a pane that's too full waits to be divided until there are ten seconds left" {
  var play = halved()
  while play.tick < 25 * 60 - 1 { play.advance(:ahead) }
  expect play.warnings() == [none, none] and (play.crack_count(), play.waiting_count()) == (0, 1)
  while not play.has_rung() {
    play.advance(:ahead)
    expect play.warnings() == [none, some(Flaw.too_many)]
    expect (play.crack_count(), play.waiting_count()) == (1, 0)
  }
}

test "the glazier's routes raise no warning at any tick, and leave nothing to divide" {
  set_time_limit(120s)
  round = all[each(0..all.size)]
  var play = Play(round.town, round.goal), glazier = Glazier(round.route)
  while not play.has_rung() {
    expect play.crack_count() == 0
    if play.glass.panes.count == 1 { expect play.waiting_count() == 1 }
    if play.glass.panes.count == round.town.panes { expect play.waiting_count() == 0 }
    play.advance(glazier.steer(play.bead))
  }
}

test "the wait ends on the tick that the last pane closes, and a pane too many doesn't renew it" {
  var play = Play(little_pewter, :upset), glazier = Glazier([fountain_cut, edge_cut, bottom_cut])
  (few, many) = (some(Flaw.too_few), some(Flaw.too_many))
  while play.glass.panes.count < 3 {
    expect (play.crack_count(), play.waiting_count()) == (0, 1)
    play.advance(glazier.steer(play.bead))
  }

  expect counts(play) == ["14/5", "2/6", "0/0"]
  expect play.warnings() == [many, none, few] and play.waiting_count() == 0
  while play.glass.panes.count < 4 { play.advance(glazier.steer(play.bead)) }
  expect counts(play) == ["11/5", "2/6", "0/0", "3/0"]
  expect play.warnings() == [many, none, few, few] and play.waiting_count() == 0
}

test "whatever the bead does, the bell counts the whole town" (gestures: List<(Gesture, u8)>) {
  set_time_limit(120s)
  var play = Play(conga_cross, :upset)
  for (gesture, ticks) in gestures {
    for _ in 0..ticks { play.advance(gesture.steering()) }
  }

  tallies = at_bell(play).tallies()
  expect tallies.sum(tally => tally.ruby) == 21 and tallies.sum(tally => tally.amber) == 15
}

test "anyone who isn't under a line is counted on the side where they're seen" (
  delay: u8,
  x: i8,
  y: i8,
) {
  set_time_limit(120s)
  var play = Play(conga_cross, :upset)
  for _ in 0..2 * Int(delay) { play.advance(:ahead) }
  (from, aim) = (copy play.bead.at, Point(F64(x), F64(y)) * 0.4)
  play.advance(:toward(aim))
  play = at_bell(play)

  // The line is drawn 3 units wide.
  across = Point(from.y - aim.y, aim.x - from.x) / from.distance_to(aim)
  panes = play.glass.panes
  expect panes.count == 2
  for chip in play.crowd() {
    offset = (chip.at.x - aim.x) * across.x + (chip.at.y - aim.y) * across.y
    expect offset.abs() < 1.5
      or (panes.at(chip.at) == panes.at(aim + across * 9.0)) == (offset > 0.0)
  }
}

const in_loop = Point(62, 39)

fn pane_under(glass: Glass, point: Point) -> Int? { glass.panes.in_cell(cell_at(point)) }

test "a tight loop round the band's place at the bell is a sound pane as soon as it closes" {
  var play = Play(little_pewter, :fair), glazier = Glazier([band_loop])
  while play.glass.panes.count == 1 and not play.has_rung() {
    play.advance(glazier.steer(play.bead))
  }

  expect not play.bead.is_on_frame() and play.tallies()[1] == Tally {}
  expect 280 < play.glass.panes.area(1) < 320 and play.warnings()[1] is none
  expect cues_since(play, play.tick - 1, 1).has(:pane_closed(2))
}

test "the loop and the fountain cut are fair, and the empty wedge by the rim is solder" {
  play = driven(all[1], [band_loop, fountain_cut])
  expect counts(play) == ["6/5", "2/6", "8/0"] and play.verdict() == some(Verdict.won)
  expect not play.glass.lead[cell_at(Point(82, 41))]
    and pane_under(play.glass, Point(82, 41)) is none
}

test "a loop round six of the band is a pane, and one round four is solder" {
  six = driven(all[0], [band_loop[..2] + [Point(56, 23), Point(45, 34)] + band_loop[4..]])
  expect counts(six) == ["10/11", "6/0"] and pane_under(six.glass, in_loop) == 1
  four = driven(all[0], [band_loop[..2] + [Point(60, 27), Point(50, 38)] + band_loop[4..]])
  expect counts(four) == ["16/11"] and pane_under(four.glass, in_loop) is none
}

test "a small pane that's cut into two fours turns to solder at once, and everyone still counts" {
  var play = Play(little_pewter, :upset)
  var glazier = Glazier([band_loop, [Point(99, -10), Point(56, 33), Point(-10, 99)]])
  halves = [in_loop, Point(51, 27)]
  while not play.bead.has_reached(Point(56, 33)) { play.advance(glazier.steer(play.bead)) }
  expect halves.all(half => pane_under(play.glass, half) is not none)

  // It takes under half a second to get to the far side.
  for _ in 0..30 { play.advance(glazier.steer(play.bead)) }
  expect halves.all(half => pane_under(play.glass, half) is none)
  tallies = at_bell(play).tallies()
  expect tallies.sum(tally => tally.ruby) == 16 and tallies.sum(tally => tally.amber) == 11
}

// The first round's glass, with a ring of lead through these corners.
fn ringed(corners: [Point]) -> Glass {
  var glass = Play(little_pewter, :upset).glass
  pour_line(edit glass, corners + [corners[0]])
  glass
}

test "five people make a small pane, and one drop where any of them will stand unmakes it" {
  var glass = ringed([
    Point(70, 38), Point(56, 24), Point(53, 28), Point(55, 33), Point(52, 39), Point(60, 48),
  ])
  five = little_pewter.crowd_at(1.0).filter(chip => pane_under(glass, chip.at) == 1)
  expect five.size == 5 and glass.panes.area(1) < 350

  // Nobody will stand here.
  expect not glass.pour(in_loop) and glass.panes.count == 2
  expect glass.pour(five[each(0..5)].at) and glass.panes.count == 1
  expect five.all(chip => pane_under(glass, chip.at) is none)
}

test "a small piece round the place where the band starts is solder" {
  glass = ringed([Point(-59, -69), Point(-35, -61), Point(-39, -49), Point(-63, -57)])
  expect glass.panes.count == 1
  for chip in little_pewter.crowd_at(0.0)[..8] {
    expect not glass.lead[cell_at(chip.at)] and pane_under(glass, chip.at) is none
  }
}
