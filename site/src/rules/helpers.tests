// What the tests share that needs no page: ways to cut glass, and cuts and pins for the first town.
import ./bead { Steering }
import ./glass { Glass }
import ./glazier { Glazier }
import ./panes { Quorum }
import ./plan { Plan }
import ./play { Play }
import ./point { Point }
import ./rounds { Round }
import ./routes { Route }
import ./towns { little_pewter }

// With nobody in town, a piece goes by its size alone.
pub const nobody = Quorum { cells: [], fewest: 1 }

// Pours straight lines from each corner to the next.
pub fn pour_line(edit glass: Glass, corners: [Point]) {
  for i in 1..corners.size {
    for step in 0..=400 {
      _ = glass.pour(corners[i - 1].toward(corners[i], F64(step) / 400.0))
    }
  }
}

// Three panes: 0 is above y = -30, 1 is in the middle, and 2 is below y = 30.
pub fn three_bands() -> Glass {
  var glass = Glass(nobody)
  pour_line(edit glass, [Point(-100, -30), Point(100, -30), Point(100, 30), Point(-100, 30)])
  glass
}

// Something that a player might do for some ticks. The pointer can be well outside the window.
pub type Gesture = wait | left | right | inward | point(x: i8, y: i8)

pub fn Gesture.steering(self) -> Steering {
  match self {
    :wait => :ahead
    :left => :left
    :right => :right
    :inward => :inward
    :point(x, y) => :toward(Point(F64(x), F64(y)))
  }
}

// In Little Pewter, these cut off the eight at the top right and the three at the bottom.
pub const fountain_cut: List<Point> = [Point(100, 2), Point(17, -19), Point(8, -100)]
pub const bottom_cut: List<Point> = [Point(-60, 80), Point(-22, 40), Point(20, 98)]

// This cuts off a strip at the left, where nobody stands.
pub const edge_cut: List<Point> = [Point(-64, -77), Point(-85, 0), Point(-63, 78)]

// This rings the eight who follow the band, where they'll be at the bell.
pub const band_loop: List<Point> = [
  Point(85, 53), Point(70, 38), Point(52, 19), Point(42, 29), Point(60, 48), Point(77, 31),
  Point(93, 37),
]

// Cuts from the top of the window to the bottom, which takes about six seconds.
pub fn halved() -> Play {
  var play = Play(little_pewter, :upset)
  play.advance(:inward)
  while not play.bead.is_on_frame() { play.advance(:ahead) }
  play
}

// The try at the bell, once the glazier has driven this route.
pub fn driven(round: Round, route: Route) -> Play {
  var play = Play(round.town, round.goal), glazier = Glazier(route)
  while not play.has_rung() { play.advance(glazier.steer(play.bead)) }
  play
}

// A plan with a pin put down at each point in turn.
pub fn pinned(points: [Point]) -> Plan {
  var plan = Plan([])
  for point in points { expect plan.add(point) }
  plan
}

// Each pane's ruby and amber votes at the bell, as in "13/11".
pub fn counts(play: Play) -> List<Text> {
  play.tallies_at_bell().map(tally => "{tally.ruby}/{tally.amber}")
}

// These win the first round.
pub const six_pins: List<Point> = fountain_cut + [Point(-64, -77), Point(-16, 1), Point(-63, 78)]

// The last three run back beside the three before, and leave a strip that's 3 cells wide.
pub const strip_pins: List<Point> = fountain_cut
  + [Point(-40, -92), Point(-40, 0), Point(-40, 92), Point(-45, 91), Point(-43, 0), Point(-43, -91)]

// These halve the window, with such a strip between the halves.
pub const hairpin: List<Point> = [
  Point(0, 0), Point(0, 100), Point(-4, 100), Point(-3.2, 0), Point(-3.2, -100),
]

// These go back and forth for longer than the first round lasts.
pub const twelve_pins: List<Point> =
  List.filled_by(12, i => Point(if i % 2 == 0 { -65 } else { 65 }, 12.0 * F64(i) - 65.0))
