// The geometry of one step.
part of bead

// This is the triangle inequality.
proof fn steps_a_little(from: Point, way: Point) {
  require from.length() <= 100.61 and 0.999999 <= way.length() <= 1.000001
  claim 0.59 <= from.distance_to(from + way * glass_speed) <= 0.61
  claim (from + way * glass_speed).length() <= 101.3

  prove from.x.abs() <= 102.0 and from.y.abs() <= 102.0

  // A square isn't negative, which limits `dot(from, way)`.
  prove dot(from - way * 100.0, from - way * 100.0) >= 0.0
}

// As complex numbers, the step is `from` times `change`, so their lengths multiply.
proof fn turns_a_little(from: Point, outward: F64, sideways: F64) {
  require from.x.abs() <= 102.0 and from.y.abs() <= 102.0 and 99.99 <= from.length() <= 101.3
  require 0.987 <= outward <= 1.0001 and 0.0128 <= sideways.abs() <= 0.0131

  spec to = from * outward + Point(-from.y, from.x) * sideways
  claim 1.0 <= from.distance_to(to)
  claim from.distance_to(to) <= 2.0

  (step, change) = (to - from, Point(outward - 1.0, sideways))
  prove 0.0 <= dot(change, change) <= 0.00035
}
