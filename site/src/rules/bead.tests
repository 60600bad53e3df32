import ./helpers { Gesture }

fn rolled(take bead: Bead, steering: Steering, ticks: Int) -> Bead {
  for _ in 0..ticks { bead.roll(steering) }
  bead
}

test "however it's steered, the bead never stops, jumps or leaves the window" (
  gestures: List<(Gesture, u8)>,
) {
  var bead = Bead()
  for (gesture, ticks) in gestures {
    for _ in 0..ticks {
      before = copy bead
      bead.roll(gesture.steering())
      step = before.at.distance_to(bead.at)
      if before.is_on_frame() and bead.is_on_frame() {
        expect 1.29 < step < 1.45
      } else {
        expect step.is_near(0.6, 0.000001)
      }

      expect bead.at.length() < 100.600001
    }
  }
}

test "the bead gets to any aim within eight seconds" (gestures: List<(Gesture, u8)>, x: i8, y: i8) {
  var bead = Bead(), ticks = 0
  for (gesture, length) in gestures { bead = rolled(bead, gesture.steering(), length) }
  aim = Point(F64(x), F64(y))
  while not bead.has_reached(aim) {
    bead.roll(:toward(aim))
    ticks += 1
    expect ticks < 8 * ticks_per_second
  }
}

test "left alone, the bead runs clockwise round the frame" {
  bead = rolled(Bead(), :ahead, 121)
  expect bead.is_on_frame() and bead.at.distance_to(Point(100, 0)) < 1.0
}

test "an aim on the frame is reached the short way round, without crossing the glass" {
  bead = rolled(Bead(), :toward(Point(-120, 0)), 121)
  expect bead.has_reached(Point(-120, 0))
}

test "going inward cuts through the centre, and on to the far side" {
  halfway = rolled(rolled(Bead(), :inward, 1), :ahead, 166)
  expect not halfway.is_on_frame() and halfway.at.length() < 1.0
  expect rolled(halfway, :ahead, 167).is_on_frame()
}

test "on the glass, left and right are the bead's own" {
  heading_down = rolled(Bead(), :inward, 100)
  expect rolled(heading_down, :left, 30).at.x > 5.0
  expect rolled(heading_down, :right, 30).at.x < -5.0
}

// This is positive if the bead's next step goes clockwise round the window.
fn sweep(bead: Bead, steering: Steering) -> F64 {
  next = rolled(bead, steering, 1).at
  bead.at.x * next.y - bead.at.y * next.x
}

test "anywhere on the frame, a tap of right runs the bead clockwise, and left the other way" {
  bead = rolled(Bead(), each(Steering.left, Steering.right), 1 + 40 * each(0..12))
  expect sweep(rolled(bead, :right, 1), :ahead) > 0.0
  expect sweep(rolled(bead, :left, 1), :ahead) < 0.0
}

test "a bead that lands at a slant carries on the way that it was going" {
  var bead = rolled(rolled(Bead(), :ahead, 40 * each(0..12)), :inward, 50)
  bead = rolled(bead, each(Steering.left, Steering.right), 10)
  way = sweep(bead, :ahead)
  while not bead.is_on_frame() { bead.roll(:ahead) }
  expect sweep(bead, :ahead) * way > 0.0
}

test "an aim just inside the rim brings the bead to the frame, and isn't circled" {
  aim = polar(F64(each(0..63)) / 10.0, each(95.1, 96.0, 98.0))
  expect rolled(rolled(Bead(), :inward, 100), :toward(aim), 300).is_on_frame()
}

test "a bead that has only just landed can leave again at a shallow angle" {
  landed = Bead { at: Point(0, -100.55), course: :on_frame(1.0) }
  expect not rolled(landed, :toward(Point(30, -89)), 1).is_on_frame()
}

// The pointer's place is divided by the size of the canvas, which could be 0.
test "an aim that isn't a number doesn't lose the bead" {
  aim = Point(each(F64.nan(), F64.infinity(), -1e300), each(0.0, F64.nan(), F64.infinity()))
  bead = rolled(rolled(Bead(), :inward, each(0, 100)), :toward(aim), 1)
  expect bead.at.length() < 100.61
  expect rolled(bead, :toward(Point(0, 100)), 480).at.distance_to(Point(0, 100)) < 6.0
}

// Three diameters are just 1,000 steps, so rounding can leave the bead a hair short of the rim.
test "a bead that lands a whole step past the rim can leave again at once" {
  var bead = rolled(Bead(), :ahead, each(0..60))
  for _ in 0..2100 {
    was_on_frame = bead.is_on_frame()
    bead.roll(:inward)
    expect bead.at.length() < 100.600001 and not (was_on_frame and bead.is_on_frame())
  }
}
