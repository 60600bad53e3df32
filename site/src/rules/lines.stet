// How the lines that the player sees are tied to the lead that divides the glass.
import ./bead { Bead }
import ./grid { Cell, are_touching, cell_at, cell_count, is_frame, window_radius }
import ./point { Point }

// These are the widths that a line and the rim are drawn with.
pub const lead_width = 3.0
pub const rim_width = 4.0

// A line touches the rim once it's this far out.
const rim_contact: F64 = window_radius - (rim_width + lead_width) / 2.0

fn on_the_rim(point: Point) -> Point { point.direction() * window_radius }

// Wherever a line is seen to touch something, there's no way through for the glass.
pub spec fn are_joined(lines: [List<Point>], lead: [Bool]) -> Bool {
  every one: Point {
    every other: Point {
      if touches(lines, one, other) { is_bridged(lead, cell_at(one), cell_at(other)) }
    }
  }
}

// The line through `one` is drawn against the line or the rim at `other`.
spec fn touches(lines: [List<Point>], one: Point, other: Point) -> Bool {
  meets_line = is_on(lines, other) and one.distance_to(other) <= lead_width
  meets_rim = one.length() >= rim_contact and identical(other, on_the_rim(one))
  is_on(lines, one) and (meets_line or meets_rim)
}

spec fn is_on(lines: [List<Point>], point: Point) -> Bool {
  any line in lines {
    any it in line { identical(it, point) }
  }
}

// An unbroken run of lead gets from one cell to the other in four steps or fewer.
spec fn is_bridged(lead: [Bool], from: Cell, to: Cell) -> Bool {
  any middle: Cell {
    lead[middle] and is_two_steps(lead, from, middle) and is_two_steps(lead, to, middle)
  }
}

spec fn is_two_steps(lead: [Bool], from: Cell, to: Cell) -> Bool {
  any between: Cell {
    lead[between] and are_touching(from, between) and are_touching(between, to)
  }
}

// There's lead in the frame and under the lines, and nowhere else.
pub spec fn show_the_lead(lines: [List<Point>], lead: [Bool]) -> Bool {
  every cell in 0..cell_count { lead[cell] == (is_frame(cell) or is_under(lines, cell)) }
}

spec fn is_under(lines: [List<Point>], cell: Int) -> Bool {
  any line in lines {
    any point in line { cell_at(point) == cell }
  }
}

// Each line runs from the frame to the frame, but for one that still ends at the bead.
pub spec fn are_sealed(lines: [List<Point>], bead: Bead) -> Bool {
  (bead.is_on_frame() or lines.size > 0)
    and (every i, line in lines {
      runs_from_the_frame(line)
        and if i == lines.size - 1 and not bead.is_on_frame() {
          identical(line[line.size - 1], bead.at)
        } else {
          is_frame(cell_at(line[line.size - 1]))
        }
    })
}

// The line starts in the frame, and has no gap.
spec fn runs_from_the_frame(line: [Point]) -> Bool {
  line.size >= 2
    and is_frame(cell_at(line[0]))
    and (every i in 1..line.size { are_touching(cell_at(line[i - 1]), cell_at(line[i])) })
}
