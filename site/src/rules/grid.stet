// The window lies on a grid of cells, each one unit wide, which are numbered row by row.
import ./point { Point }

part proofs/grid

pub const window_radius = 100.0

// The grid is a little wider than the window, so that every cell of glass has eight neighbours.
pub const side = 204
pub const cell_count: Int = side * side

const half_side = F64(side / 2)

pub type Cell = Int where 0 <= it < cell_count

// The column of an x, or the row of a y.
pub fn line_of(coordinate: F64) -> Int {
  claim if coordinate.abs() <= 101.6 {
    (F64(result) - half_side + 0.5 - coordinate).abs() <= 0.5001
  }

  (coordinate + half_side).floor().to_int_clamped(0, side - 1)
}

pub fn cell_at(point: Point) -> Cell { line_of(point.y) * side + line_of(point.x) }

pub fn centre_of(cell: Int) -> Point {
  Point(F64(cell % side) - half_side + 0.5, F64(cell / side) - half_side + 0.5)
}

// The frame reaches a unit into the window, so that a line which ends on the rim is sealed to it.
pub fn is_frame(cell: Int) -> Bool {
  claim if 0 <= cell < cell_count { result or has_eight_neighbours(cell) }

  // The whole of such a cell is hidden by the rim, which is drawn from 98 units out.
  claim if result { centre_of(cell).length() >= 98.75 }

  centre_of(cell).length() >= window_radius - 1.0
}

pub spec fn has_eight_neighbours(cell: Int) -> Bool {
  0 < cell % side < side - 1 and 0 < cell / side < side - 1
}

// The two cells are the same, or meet at a side or a corner.
pub spec fn are_touching(one: Int, other: Int) -> Bool {
  (one % side - other % side).abs() <= 1 and (one / side - other / side).abs() <= 1
}

// The cell is no more than `reach` rows and columns from the point's.
pub spec fn is_in_reach(point: Point, reach: Int, cell: Int) -> Bool {
  (cell % side - line_of(point.x)).abs() <= reach
    and (cell / side - line_of(point.y)).abs() <= reach
}

expect centre_of(cell_at(Point(-3.2, 7.9))) == Point(-3.5, 7.5)
