// How the cells lie under the points of a line.
part of grid

// A point is in the square of its own cell.
pub proof fn lies_in_its_cell(point: Point) {
  require point.length() <= 101.5
  claim (centre_of(cell_at(point)).x - point.x).abs() <= 0.501
  claim (centre_of(cell_at(point)).y - point.y).abs() <= 0.501

  prove point.x.abs() <= 101.6 and point.y.abs() <= 101.6
  prove cell_at(point) % side == line_of(point.x) and cell_at(point) / side == line_of(point.y)
}

// However shallow its angle, a line that gets to the rim has got to the frame's cells.
pub proof fn rim_is_frame(point: Point) {
  require 99.99 <= point.length() <= 101.5
  claim is_frame(cell_at(point))

  lies_in_its_cell(point)
  stays_near_rim(point, centre_of(cell_at(point)))
}

proof fn stays_near_rim(point: Point, centre: Point) {
  require 99.99 <= point.length() <= 101.5
  require (centre.x - point.x).abs() <= 0.501 and (centre.y - point.y).abs() <= 0.501
  claim centre.length() >= 99.0
}

pub proof fn short_step_skips_no_cell(from: Point, to: Point) {
  require from.length() <= 101.5 and to.length() <= 101.5 and from.distance_to(to) <= 0.61
  claim are_touching(cell_at(from), cell_at(to))

  prove from.x.abs() <= 101.6 and from.y.abs() <= 101.6
  prove to.x.abs() <= 101.6 and to.y.abs() <= 101.6

  near_points_touch(from, to)
}

pub proof fn near_points_touch(from: Point, to: Point) {
  require from.x.abs() <= 101.6 and from.y.abs() <= 101.6
  require to.x.abs() <= 101.6 and to.y.abs() <= 101.6
  require (to.x - from.x).abs() <= 0.95 and (to.y - from.y).abs() <= 0.95
  claim are_touching(cell_at(from), cell_at(to))

  // They skip neither a column nor a row.
  skips_no_line(from.x, to.x)
  skips_no_line(from.y, to.y)
}

proof fn skips_no_line(from: F64, to: F64) {
  require from.abs() <= 101.6 and to.abs() <= 101.6 and (to - from).abs() <= 0.95
  claim (line_of(from) - line_of(to)).abs() <= 1
}

// A search of a square misses no cell that's within its reach, and the widest misses none at all.
pub proof fn distances_to_cells(point: Point, reach: Int) {
  require point.length() <= 101.5 and 0 <= reach <= 1000
  claim every cell in 0..cell_count {
    point.distance_to(centre_of(cell)) <= 300.0
      and (is_in_reach(point, reach, cell) or point.distance_to(centre_of(cell)) >= F64(reach))
  } by {
    distance_to_cell(point, reach, cell)
  }
}

proof fn distance_to_cell(point: Point, reach: Int, cell: Cell) {
  require point.length() <= 101.5 and 0 <= reach <= 1000
  claim point.distance_to(centre_of(cell)) <= 300.0
  claim is_in_reach(point, reach, cell) or point.distance_to(centre_of(cell)) >= F64(reach)

  prove point.x.abs() <= 101.6 and point.y.abs() <= 101.6

  gap = centre_of(cell) - point
  gap_to_line(point.x, reach, cell % side)
  gap_to_line(point.y, reach, cell / side)
  length_of_gap(gap)
}

proof fn gap_to_line(coordinate: F64, reach: Int, line: Int) {
  require coordinate.abs() <= 101.6 and 0 <= reach <= 1000 and 0 <= line < side

  spec gap = (F64(line) - half_side + 0.5 - coordinate).abs()
  claim gap <= 204.0
  claim (line - line_of(coordinate)).abs() <= reach or gap - 0.1 >= F64(reach)
}

proof fn length_of_gap(gap: Point) {
  require gap.x.abs() <= 204.0 and gap.y.abs() <= 204.0
  claim gap.x.abs() - 0.1 <= gap.length() and gap.y.abs() - 0.1 <= gap.length() <= 300.0
}
