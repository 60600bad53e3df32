// Judges the panes by the geometry of the lines that are drawn, without looking at the lead.
import random
import ./bead { Steering }
import ./helpers { Gesture, driven }
import ./play { Play }
import ./point { polar }
import ./rounds { all }
import ./towns { conga_cross }

// This is positive on one side of the straight line through `from` and `to`, and negative on the
// other.
fn side_of(from: Point, to: Point, point: Point) -> F64 {
  (to.x - from.x) * (point.y - from.y) - (to.y - from.y) * (point.x - from.x)
}

// How many times a straight walk from one point to another crosses the line.
fn crossings(line: [Point], from: Point, to: Point) -> Int {
  var count = 0
  for i in 1..line.size {
    if (side_of(from, to, line[i - 1]) > 0.0) == (side_of(from, to, line[i]) > 0.0) { continue }
    if side_of(line[i - 1], line[i], from) * side_of(line[i - 1], line[i], to) < 0.0 { count += 1 }
  }

  count
}

// A line is drawn 3 units wide, and the rim covers all that's over 98 units out.
fn is_in_plain_sight(play: Play, spot: Point) -> Bool {
  spot.length() < 98.0 and play.lines.all(line => line.all(it => it.distance_to(spot) > 1.5))
}

// The walk goes between two things that are drawn touching.
fn crosses_a_joint(play: Play, from: Point, to: Point) -> Bool {
  points = play.lines.flat_map(line => line)
  points.any(one => {
    rim = polar(one.angle(), 99.5)
    (points + [rim]).any(
      other => one.distance_to(other) <= 3.0 and crossings([one, other], from, to) == 1
    )
  })
}

// The residents, and places close to the lines and to their ends, where a mistake would show.
fn spots_to_try(play: Play) -> List<Point> {
  var spots = play.crowd().map(chip => chip.at), rng = random.new(1)
  for line in play.lines {
    for _ in 0..(30).ceil_div(play.lines.size) {
      spots.push(line[rng.below(line.size)] + polar(rng.float() * 6.3, 2.5))
    }

    for turn in [-0.04, 0.04] { spots.push(polar(line[line.size - 1].angle() + turn, 97.9)) }
  }

  spots.filter(spot => is_in_plain_sight(play, spot))
}

// Returns how many panes it looked in.
fn check_sides(play: Play) -> Int {
  panes = play.glass.panes

  // Solder is drawn grey, and whoever stands on it goes to the nearest pane.
  spots = spots_to_try(play).filter(spot => panes.in_cell(cell_at(spot)) is not none)
  finished = if play.bead.is_on_frame() { play.lines.size } else { play.lines.size - 1 }
  for i, one in spots {
    for other in spots[..i] {
      crossed = play.lines.map(line => crossings(line, one, other))
      if crossed.all(times => times == 0) {
        expect panes.at(one) == panes.at(other) or crosses_a_joint(play, one, other)
      }

      // There's no way round a line from frame to frame that lies between them.
      if crossed[..finished].any(times => times % 2 == 1) {
        expect panes.at(one) != panes.at(other)
      }
    }
  }

  Set.of(spots.map(spot => panes.at(spot))).size
}

// Steers each way for so many ticks.
fn steered(moves: [(Steering, Int)]) -> Play {
  var play = Play(conga_cross, :upset)
  for (steering, ticks) in moves {
    for _ in 0..ticks { play.advance(steering) }
  }

  play
}

test "along the bends and crossings of every route, people count on the side where they're seen" {
  set_time_limit(120s)
  round = all[each(0..all.size)]
  expect check_sides(driven(round, round.route)) == round.town.panes
}

test "after any steering, people count on the side where they're seen" (
  gestures: [(Gesture, u8); 10],
) {
  set_time_limit(120s)
  moves: List<(Steering, Int)> = [(:inward, 60)]
  scribble = gestures.map(((gesture, ticks)) => (gesture.steering(), Int(ticks)))
  expect check_sides(steered(moves + scribble + [(:ahead, 340)])) >= 1
}

test "a loop is a pane as soon as it closes, and has just those who are seen inside it" {
  (key, x) = each((Steering.left, 13.3), (Steering.right, -13.3))
  expect steered([(:inward, 120), (key, 120)]).glass.panes.count == 1

  // A key turns the bead on a circle of radius 13.3, which takes 140 ticks.
  play = steered([(:inward, 120), (key, 140)])
  expect play.glass.panes.count == 2 and check_sides(play) == 2
  for step in 0..63 {
    outward = polar(F64(step) / 10.0, 1.0)
    expect play.glass.panes.at(Point(x, -28.3) + outward * 11.8) == 1
    expect play.glass.panes.at(Point(x, -28.3) + outward * 14.8) == 0
  }
}

test "a line that runs along the frame divides nothing until it lands, however shallow its angle" {
  set_time_limit(120s)
  var play = steered([(:ahead, 23 * each(0..21)), (:inward, 70)])
  (spin, rise) = each((1.0, 0.02), (-1.0, 0.02), (1.0, 0.1))
  for _ in 0..150 { play.advance(skim(play.bead, spin, 96.0)) }
  expect play.glass.panes.count == 1 and play.bead.at.length() > 95.0

  var radius = 96.0
  while not play.bead.is_on_frame() and not play.has_rung() {
    radius += rise
    play.advance(skim(play.bead, spin, radius))
  }

  expect play.lines.size == 1 and play.glass.panes.count == 2 and check_sides(play) == 2
}

// Leads the bead round the window at about this radius, by an aim that's far ahead of it.
fn skim(bead: Bead, spin: F64, radius: F64) -> Steering {
  :toward(bead.at.toward(polar(bead.at.angle() + spin * 0.1, radius), 50.0))
}

test "a line that brushes another closes a shape, and one that just clears it doesn't" {
  // The second line turns back 2.8 or 3.4 units from the first.
  (x, count) = each((1.0, 4), (1.5, 3))
  play = driven(all[0], [
    [Point(0, -100), Point(0, 0), Point(0, 100)],
    [Point(60, 80), Point(x, 0), Point(60, -80)],
  ])
  expect play.glass.panes.count == count
}

test "a line that brushes the rim closes a shape, and one that just clears it doesn't" {
  // The bead turns back 97.1 or 95.9 units out.
  (ticks, count) = each((305, 2), (303, 1))
  expect steered([(:inward, ticks), (:left, 70)]).glass.panes.count == count
}

test "at any angle, two lines close a shape just when they're drawn touching" (angle: u8, aim: u8) {
  set_time_limit(120s)

  // The second line is a V, whose point ends up from about 1 to 4 units from the first.
  at = F64(angle)
  play = driven(all[0], [
    [polar(at, 100.0), Point {}, polar(at, -100.0)],
    [polar(at + 2.5, 100.0), polar(at + 1.57, F64(aim % 31) / 10.0 - 0.7), polar(at + 0.64, 100.0)],
  ])

  is_touching = play.lines[0].any(one => play.lines[1].any(other => one.distance_to(other) <= 3.0))
  expect play.glass.panes.count == if is_touching { 4 } else { 3 }
}

test "anywhere round the rim, a line closes a shape just when it's drawn touching" (
  delay: u8,
  extra: u8,
  is_left: Bool,
) {
  set_time_limit(120s)
  key = if is_left { Steering.left } else { Steering.right }
  play = steered([(:ahead, 2 * Int(delay)), (:inward, 302 + Int(extra % 6)), (key, 70)])
  is_touching = play.lines[0][100..].any(point => point.length() + 1.5 >= 98.0)
  expect play.glass.panes.count == if is_touching { 2 } else { 1 }
}

test "a line that the bell stops against the rim has closed its shape" {
  play = steered([(:inward, 60), (:right, 1920), (:ahead, 120)])
  expect play.has_rung() and 97.0 < play.bead.at.length() < 97.5
  expect play.glass.panes.count == 3 and check_sides(play) == 3
}
