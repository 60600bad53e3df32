// The pins that a player puts in the window, for the bead to aim at one after another.
import ./bead { is_frame_aim }
import ./grid { window_radius }
import ./point { Point }

pub const most_pins = 40

// Pins that are this close look like one.
const stack_width = 1.5

// `earlier` has the pins as they were before each change that can be undone.
pub type Plan { pub readonly pins: List<Point> = [], earlier: List<List<Point>> = [] }
  claim keep_the_rules(@pins)
  claim every pins in @earlier { keep_the_rules(pins) }

// There are at most 40, and each is on the glass or, but for rounding, on the frame.
spec fn keep_the_rules(pins: [Point]) -> Bool {
  pins.size <= 40
    and (every pin in pins { pin.length() <= 95.0 or 99.99 <= pin.length() <= 100.01 })
}

// A plan with nothing to undo. If the pins break the rules, they're all dropped.
pub fn Plan.new(pins: [Point]) -> Plan {
  claim if keep_the_rules(pins) { identical(result.pins, pins) } else { result.pins.is_empty() }
  claim result.earlier.is_empty()

  if pins.size <= most_pins and pins.all(is_seat) { Plan { pins } } else { Plan {} }
}

fn is_seat(point: Point) -> Bool {
  point.length() <= 100.01 and (point.length() >= 99.99 or not is_frame_aim(point))
}

// Where a pin sits if it's put down at this point.
pub fn seat_for(point: Point) -> Point {
  claim if point.length() <= 95.0 {
    identical(result, point)
  } else {
    99.99 <= result.length() <= 100.01
  }

  if is_seat(point) { point } else { point.direction() * window_radius }
}

// Returns false if the plan is full.
pub fn Plan.add(edit self, at: Point) -> Bool {
  claim result == (old @pins.size < 40)
  claim if result {
    identical(@pins, old @pins + [seat_for(at)]) and @undoes_to(old self)
  }

  claim result or identical(self, old self)

  if @pins.size >= most_pins { return false }
  @earlier.push(@pins)
  @pins.push(seat_for(at))
  true
}

pub fn Plan.move(edit self, pin: Int, to: Point) {
  require 0 <= pin < @pins.size
  claim if (old @pins)[pin] == seat_for(to) {
    identical(self, old self)
  } else {
    identical(@pins, (old @pins).with_item_at(pin, seat_for(to))) and @undoes_to(old self)
  }

  seat = seat_for(to)
  if @pins[pin] == seat { return }
  @earlier.push(@pins)
  @pins[pin] = seat
}

pub fn Plan.clear(edit self) {
  claim @pins.is_empty()
  claim if old @pins.is_empty() { identical(self, old self) } else { @undoes_to(old self) }

  if @pins.is_empty() { return }
  @earlier.push(@pins)
  @pins.clear()
}

pub fn Plan.can_undo(self) -> Bool { not (@earlier.is_empty() and @pins.is_empty()) }

// Takes back the last change. With none left, it removes the last pin.
pub fn Plan.undo(edit self) {
  claim if old @earlier.is_empty() {
    @earlier.is_empty() and identical(@pins, (old @pins)[..max(old @pins.size - 1, 0)])
  } else {
    (old self).undoes_to(self)
  }

  if @earlier.pop() is some(pins) { @pins = pins } else { _ = @pins.pop() }
}

// This plan is one change on from `before`.
spec fn Plan.undoes_to(self, before: Plan) -> Bool {
  identical(@earlier, before.earlier + [before.pins])
}

// The nearest pin that's within `reach`. Of a stack, that's the latest, which is drawn on top.
pub fn Plan.pin_near(self, point: Point, reach: F64) -> Int? {
  nearest = try @pins.min_by(pin => pin.distance_to(point))
  if nearest.distance_to(point) > reach { return none }
  @pins.find_last_where(pin => pin.distance_to(nearest) <= stack_width)
}
