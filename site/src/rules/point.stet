// A place in the window, measured from its centre, with y pointing down.
pub data Point { x: F64 = 0.0, y: F64 = 0.0 }
pub Point is vector

pub fn Point.new(x: F64, y: F64) -> Point { Point { x, y } }

// Angles are in radians, and run clockwise from three o'clock.
pub fn polar(angle: F64, length: F64) -> Point { Point(angle.cos(), angle.sin()) * length }

pub fn Point.length(self) -> F64 { (@x * @x + @y * @y).sqrt() }
pub fn Point.angle(self) -> F64 { @y.atan2(@x) }
pub fn Point.distance_to(self, other: Point) -> F64 { (other - self).length() }

// The point that is this fraction of the way to `other`.
pub fn Point.toward(self, other: Point, fraction: F64) -> Point { self + (other - self) * fraction }

// One unit in this point's direction. If it has none, that's toward three o'clock.
pub fn Point.direction(self) -> Point {
  claim 0.999999 <= result.length() <= 1.000001

  length = @length()
  if 1e-6 <= length <= 1e6 { self / length } else { Point(1, 0) }
}

pub spec fn dot(one: Point, other: Point) -> F64 { one.x * other.x + one.y * other.y }

// The claims measure with these too, so they're checked by hand.
expect Point(-3, 4).length() == 5.0 and Point(1, 2).distance_to(Point(6, -10)) == 13.0
