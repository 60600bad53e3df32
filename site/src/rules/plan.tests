import ./helpers { pinned, six_pins, twelve_pins }

test "a pin sits on the frame just where a press would call the bead there" {
  expect pinned([Point(0, 95), Point(0, 95.5), Point(-300, 0), Point(90, 120)]).pins
    == [Point(0, 95), Point(0, 100), Point(-100, 0), Point(60, 80)]
}

test "Undo takes back a Clear, a move and an add, in turn" {
  var plan = pinned(six_pins)
  plan.move(4, Point(-85, 0))
  moved = copy plan
  expect plan.pins.size == 6 and plan.pins[4] == Point(-85, 0)
  plan.clear()
  expect plan.pins.is_empty() and plan.can_undo()
  for before in [moved, pinned(six_pins), pinned(six_pins[..5])] {
    plan.undo()
    expect plan == before
  }
}

test "a 41st pin is refused, and neither that nor a move to the same place is a change" {
  var plan = pinned(twelve_pins + List.filled(28, Point(0, 0)))
  expect not plan.add(Point(5, 5))
  plan.move(0, twelve_pins[0])
  plan.undo()
  expect plan.pins.size == 39
}

test "with no change to take back, Undo removes the pins from the last" {
  var plan = Plan(twelve_pins[..2])
  for left in [1, 0, 0] {
    plan.undo()
    expect plan.pins == twelve_pins[..left] and plan.can_undo() == (left > 0)
  }
}

test "pins that break the rules make no plan" {
  expect Plan(List.filled(40, Point(1, 2))).pins.size == 40
  expect Plan(List.filled(41, Point(1, 2))).pins.is_empty()
  stray = each(Point(97, 0), Point(0, 101), Point(1e300, 0), Point((-1.0).sqrt(), 0))
  expect Plan([Point(1, 2), stray]).pins.is_empty()
}

test "a drag takes the nearest pin, or the top of a stack" {
  plan = pinned([Point(0, 0), Point(6, 0), Point(-0.5, 0)])
  expect [Point(1, 0), Point(4, 0), Point(15, 0)].map(it => plan.pin_near(it, 8.0))
    == [some(2), some(1), none]
}
