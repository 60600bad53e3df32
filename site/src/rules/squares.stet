// Whether a piece of glass is wide enough to be seen between the lines round it.
import ./grid { cell_count, side }

// There's an upright square of 5 by 5 cells that all have this mark.
pub spec fn has_square(marks: [Int], mark: Int) -> Bool {
  any corner in 0..cell_count { is_square(marks, mark, corner) }
}

// `corner` is the square's top left cell.
spec fn is_square(marks: [Int], mark: Int, corner: Int) -> Bool {
  corner % side + 5 <= side
    and corner / side + 5 <= side
    and (every down in 0..5 {
      every across in 0..5 { marks[corner + down * side + across] == mark }
    })
}
