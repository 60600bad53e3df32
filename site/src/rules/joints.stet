// A line is one cell wide, but is drawn wider. So where it's seen to touch a line or the rim, the
// lead runs across and makes a joint.
import ./grid { Cell, are_touching, cell_at, cell_count, near_points_touch, window_radius }
import ./point { Point }

part proofs/joints

// These are the widths that a line and the rim are drawn with.
pub const lead_width = 3.0
pub const rim_width = 4.0

// A line touches the rim once it's this far out.
const rim_contact: F64 = window_radius - (rim_width + lead_width) / 2.0

// Where lead falls as a line gets to `tip`.
pub fn drops_at(lines: [List<Point>], tip: Point) -> List<Point> {
  claim is_among(result, tip)
  claim every other: Point {
    if touches(lines, tip, other) { has_joint(result, tip, other) }
  }

  claim every drop in result {
    identical(drop, tip) or is_in_joint(lines, tip, cell_at(drop))
  }

  var drops: List<Point> = [tip]
  touched = contacts(lines, tip)
  for done, other in touched {
    invariant every i in 0..done { has_joint(drops, tip, touched[i]) }
    invariant every drop in drops {
      identical(drop, tip) or is_in_joint(lines, tip, cell_at(drop))
    }

    // These are less than a cell apart, so they leave no gap.
    drops.extend([tip.toward(other, 0.25), tip.toward(other, 0.5), tip.toward(other, 0.75)])
  }

  drops
}

fn contacts(lines: [List<Point>], tip: Point) -> List<Point> {
  claim every other in result { touches(lines, tip, other) }
  claim every other: Point {
    if touches(lines, tip, other) { is_among(result, other) }
  }

  var found = lines.flat_map(line => line.filter(point => tip.distance_to(point) <= lead_width))
  if tip.length() >= rim_contact { found.push(on_the_rim(tip)) }
  found
}

fn on_the_rim(point: Point) -> Point {
  claim 99.99 <= result.length() <= 100.01

  point.direction() * window_radius
}

// Wherever a line is seen to touch something, there's no way through for the glass.
pub spec fn are_joined(lines: [List<Point>], lead: [Bool]) -> Bool {
  every one: Point {
    if shows(lines, one) { is_joined(lines, lead, one) }
  }
}

spec fn is_joined(lines: [List<Point>], lead: [Bool], one: Point) -> Bool {
  (one.length() < rim_contact or is_bridged(lead, cell_at(one), cell_at(on_the_rim(one))))
    and (every other: Point {
      if shows(lines, other) and overlap(one, other) {
        is_bridged(lead, cell_at(one), cell_at(other))
      }
    })
}

// Lines through the two points overlap, by more than a rounding error.
spec fn overlap(one: Point, other: Point) -> Bool { one.distance_to(other) <= lead_width - 0.001 }

// The point is on a line, and isn't so far out that the rim hides the line's whole width.
spec fn shows(lines: [List<Point>], point: Point) -> Bool {
  is_on(lines, point) and point.length() <= rim_contact + lead_width
}

pub spec fn is_in_any_joint(lines: [List<Point>], cell: Int) -> Bool {
  any one: Point { is_on(lines, one) and is_in_joint(lines, one, cell) }
}

// The cell lies between `one` and something that a line through it touches.
pub spec fn is_in_joint(lines: [List<Point>], one: Point, cell: Int) -> Bool {
  any other: Point {
    touches(lines, one, other)
      and (any part: F64 {
        0.0 <= part <= 1.0 and cell_at(one.toward(other, part)) == cell
      })
  }
}

// A line through `one` is drawn against the line or the rim at `other`.
pub spec fn touches(lines: [List<Point>], one: Point, other: Point) -> Bool {
  (is_on(lines, other) and one.distance_to(other) <= lead_width)
    or (one.length() >= rim_contact and identical(other, on_the_rim(one)))
}

pub spec fn is_on(lines: [List<Point>], point: Point) -> Bool {
  any line in lines { is_among(line, point) }
}

spec fn is_among(points: [Point], point: Point) -> Bool {
  any it in points { identical(it, point) }
}

spec fn has_joint(drops: [Point], one: Point, other: Point) -> Bool {
  is_among(drops, one.toward(other, 0.25))
    and is_among(drops, one.toward(other, 0.5))
    and is_among(drops, one.toward(other, 0.75))
}

// An unbroken run of lead gets from one cell to the other in four steps or fewer.
pub spec fn is_bridged(lead: [Bool], from: Cell, to: Cell) -> Bool {
  any middle: Cell {
    lead[middle] and is_two_steps(lead, from, middle) and is_two_steps(lead, to, middle)
  }
}

spec fn is_two_steps(lead: [Bool], from: Cell, to: Cell) -> Bool {
  any between: Cell {
    lead[between] and are_touching(from, between) and are_touching(between, to)
  }
}
