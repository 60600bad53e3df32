// How the cells lie under the points of a line.
part of grid

// A point is in the square of its own cell.
pub proof fn lies_in_its_cell(point: Point) {
  require point.length() <= 101.5
  claim (centre_of(cell_at(point)).x - point.x).abs() <= 0.501
  claim (centre_of(cell_at(point)).y - point.y).abs() <= 0.501

  prove point.x.abs() <= 101.6 and point.y.abs() <= 101.6
  prove cell_at(point) % side == line_of(point.x) and cell_at(point) / side == line_of(point.y)
}

// However shallow its angle, a line that gets to the rim has got to the frame's cells.
pub proof fn rim_is_frame(point: Point) {
  require 99.99 <= point.length() <= 101.5
  claim is_frame(cell_at(point))

  lies_in_its_cell(point)
  stays_near_rim(point, centre_of(cell_at(point)))
}

proof fn stays_near_rim(point: Point, centre: Point) {
  require 99.99 <= point.length() <= 101.5
  require (centre.x - point.x).abs() <= 0.501 and (centre.y - point.y).abs() <= 0.501
  claim centre.length() >= 99.0

  prove point.x.abs() <= 101.6 and point.y.abs() <= 101.6
  prove centre.x.abs() <= 103.0 and centre.y.abs() <= 103.0

  shift = centre - point
  prove dot(point, point) >= 9997.9 and dot(shift, shift) <= 0.503
  prove dot(point + shift * 141.0, point + shift * 141.0) >= 0.0
  prove dot(centre, centre) >= 9820.0
}

pub proof fn short_step_skips_no_cell(from: Point, to: Point) {
  require from.length() <= 101.5 and to.length() <= 101.5 and from.distance_to(to) <= 0.61
  claim are_touching(cell_at(from), cell_at(to))

  prove from.x.abs() <= 101.6 and from.y.abs() <= 101.6
  prove to.x.abs() <= 101.6 and to.y.abs() <= 101.6
  prove (to.x - from.x).abs() <= 0.7 and (to.y - from.y).abs() <= 0.7
  prove (line_of(from.x) - line_of(to.x)).abs() <= 1
  prove (line_of(from.y) - line_of(to.y)).abs() <= 1
}
