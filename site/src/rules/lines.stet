// How the lines that the player sees are tied to the lead that divides the glass.
import ./bead { Bead }
import ./grid { are_touching, cell_at, cell_count, is_frame }
import ./joints { is_in_any_joint }
import ./point { Point }

// There's lead in the frame and under the lines, and the only other lead is in their joints.
pub spec fn show_the_lead(lines: [List<Point>], lead: [Bool]) -> Bool {
  every cell in 0..cell_count {
    if is_frame(cell) or is_under(lines, cell) {
      lead[cell]
    } else {
      not lead[cell] or is_in_any_joint(lines, cell)
    }
  }
}

spec fn is_under(lines: [List<Point>], cell: Int) -> Bool {
  any line in lines {
    any point in line { cell_at(point) == cell }
  }
}

// Each line runs from the frame to the frame, but for one that still ends at the bead.
pub spec fn are_sealed(lines: [List<Point>], bead: Bead) -> Bool {
  (bead.is_on_frame() or lines.size > 0)
    and (every i, line in lines {
      runs_from_the_frame(line)
        and if i == lines.size - 1 and not bead.is_on_frame() {
          identical(line[line.size - 1], bead.at)
        } else {
          is_frame(cell_at(line[line.size - 1]))
        }
    })
}

// The line starts in the frame, and has no gap.
spec fn runs_from_the_frame(line: [Point]) -> Bool {
  line.size >= 2
    and is_frame(cell_at(line[0]))
    and (every i in 1..line.size { are_touching(cell_at(line[i - 1]), cell_at(line[i])) })
}
