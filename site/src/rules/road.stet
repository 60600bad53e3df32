// A smooth road for a procession to follow.
import ./point { Point }

// `distances` says how far along the road each of the points is.
pub type Road { pub readonly points: List<Point>, distances: List<F64> }
  claim @distances.size == @points.size and @points.size >= 2

// The road runs from the first corner to the last, and rounds off those in between.
pub fn Road.new(corners: [Point]) -> Road {
  require corners.size >= 2

  points = cut_corners(cut_corners(cut_corners(cut_corners(corners))))
  var distances: List<F64> = [0.0]
  for i in 1..points.size {
    distances.push(distances[i - 1] + points[i - 1].distance_to(points[i]))
  }

  Road { points, distances }
}

fn cut_corners(corners: [Point]) -> List<Point> {
  var points: List<Point> = [corners[0]]
  for i in 1..corners.size {
    points.push(corners[i - 1].toward(corners[i], 0.25))
    points.push(corners[i - 1].toward(corners[i], 0.75))
  }

  points.push(corners[corners.size - 1])
  points
}

pub fn Road.length(self) -> F64 { @distances[@distances.size - 1] }

// The point that is this far along. Past either end, the road goes straight on.
pub fn Road.at(self, distance: F64) -> Point {
  next = @distances.partition_point(it => it <= distance).clamp(1, @points.size - 1)
  fraction = (distance - @distances[next - 1]) / (@distances[next] - @distances[next - 1])
  @points[next - 1].toward(@points[next], fraction)
}

// The point that is `offset` to a marcher's right of the middle of the road.
pub fn Road.beside(self, distance: F64, offset: F64) -> Point {
  forward = @at(distance + 2.0) - @at(distance - 2.0)
  @at(distance) + Point(-forward.y, forward.x) * (offset / forward.length())
}
