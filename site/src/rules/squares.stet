// Whether a piece of glass is wide enough to be seen between the lines round it.
import ./grid { Cell, cell_count, side }

// A line is drawn over a cell on each side of its own, which leaves 3 by 3 of such a square.
const square_side = 5

pub fn finds_square(marks: [Int], mark: Int) -> Bool {
  proved require marks.size == cell_count
  claim result == has_square(marks, mark)

  for corner in 0..cell_count {
    if marks[corner] == mark and fits_square(marks, mark, corner) { return true }
  }

  false
}

// This runs at each drop of lead, so it starts from the cell, where there's usually one close by.
pub fn finds_square_without(marks: [Int], mark: Int, cell: Cell) -> Bool {
  proved require marks.size == cell_count
  claim if result { has_square(marks.with_item_at(cell, -1), mark) }

  for step in 1..cell_count {
    corner = (cell + step) % cell_count
    if marks[corner] != mark { continue }
    if fits_square(marks, mark, corner) and not is_in_square(cell, corner) {
      prove is_square(marks.with_item_at(cell, -1), mark, corner)
      return true
    }
  }

  false
}

fn is_in_square(cell: Cell, corner: Cell) -> Bool {
  0 <= cell - corner < square_side * side and (cell - corner) % side < square_side
}

fn fits_square(marks: [Int], mark: Int, corner: Cell) -> Bool {
  proved require marks.size == cell_count
  claim result == is_square(marks, mark, corner)

  if max(corner % side, corner / side) + square_side > side { return false }
  for down in 0..square_side {
    for across in 0..square_side {
      if marks[corner + down * side + across] != mark { return false }
    }
  }

  true
}

// There's an upright square of 5 by 5 cells that all have this mark.
pub spec fn has_square(marks: [Int], mark: Int) -> Bool {
  any corner in 0..cell_count { is_square(marks, mark, corner) }
}

// `corner` is the square's top left cell.
spec fn is_square(marks: [Int], mark: Int, corner: Int) -> Bool {
  corner % side + 5 <= side
    and corner / side + 5 <= side
    and (every down in 0..5 {
      every across in 0..5 { marks[corner + down * side + across] == mark }
    })
}

// A square is still there after its cells are given another mark.
pub proof fn keeps_square(before: [Int], old_mark: Int, after: [Int], new_mark: Int) {
  require before.size == cell_count and after.size == cell_count
  require every cell in 0..cell_count {
    if before[cell] == old_mark { after[cell] == new_mark }
  }

  claim if has_square(before, old_mark) { has_square(after, new_mark) }
}
