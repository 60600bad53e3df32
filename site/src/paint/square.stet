// The town hall that the window is set in, and the square in front of it. The window is at the
// origin, and the units are its own.
import browser
import math { pi, tau }
import random { Rng }
import ../rules/point { Point }
import ./drawing { Pen, fill, glow, stroke, trace_line, trace_shape }

pub const ground = 190.0

// The scenery goes this far in each direction, which is past the edge of any screen.
const far = 1500.0

const hall_corners = [
  Point(-215, ground), Point(-215, -128), Point(-200, -150), Point(-185, -128), Point(-150, -128),
  Point(0, -196),
  Point(150, -128), Point(185, -128), Point(200, -150), Point(215, -128), Point(215, ground),
]

// The shapes that have too many pieces to trace on every frame.
pub type Square { houses: Path2D, lit_windows: Path2D, masonry: Path2D, paving: Path2D }

pub fn Square.new() -> Square {
  square = Square { houses: Path2D(), lit_windows: Path2D(), masonry: masonry(), paving: paving() }
  var rng = random.new(3)
  for plot in -26..26 { square.add_house(edit rng, 56.0 * F64(plot)) }
  square
}

fn Square.add_house(self, edit rng: Rng, left: F64) {
  floors = 3 + rng.below(4)
  eaves = ground - 26.0 * F64(floors) - 12.0
  @houses.move_to(left, ground)
  for (x, y) in [(0.0, eaves), (28.0, eaves - 34.0), (56.0, eaves), (56.0, ground)] {
    @houses.line_to(left + x, y)
  }

  for floor in 0..floors {
    for x in [13.0, 35.0] {
      if rng.chance(0.45) {
        @lit_windows.rect(left + x, eaves + 6.0 + 26.0 * F64(floor), 8, 13)
      }
    }
  }
}

fn masonry() -> Path2D {
  joints = Path2D()
  for course in -10..10 {
    y = 20.0 * F64(course)
    joints.rect(-220, y, 440, 0.7)
    for block in -6..6 { joints.rect(44 * block + 22 * (course % 2), y, 0.7, 20) }
  }

  joints
}

// The stones get bigger as they get nearer.
fn paving() -> Path2D {
  joints = Path2D()
  var y = ground, depth = 6.0, rng = random.new(5)
  while y < far {
    joints.rect(-far, y, 2.0 * far, depth / 11.0)
    var x = -far
    while x < far {
      joints.rect(x, y, depth / 9.0, depth)
      x += depth * (2.0 + 1.5 * rng.float())
    }

    y += depth
    depth *= 1.07
  }

  joints
}

pub fn Square.draw_buildings(self, pen: Pen) {
  fill_band(pen, -far, ground, (-260.0, "#4a4a94"), (110.0, "#ffb37a"))
  glow(pen, Point(-60, -140), 400.0, "255 226 160", 0.95)
  pen.fill_style = "#43345c"
  pen.fill(@houses)
  pen.fill_style = "#f0b97a"
  pen.fill(@lit_windows)
  @draw_hall(pen)
  fill_band(pen, ground, far, (ground, "#1b1528"), (480.0, "#2f2744"))
}

fn Square.draw_hall(self, pen: Pen) {
  trace_shape(pen, hall_corners)
  stroke(pen, "#ffe2a8", 2.0)
  fill(pen, "#261f37")
  pen.save()
  pen.clip()
  pen.fill_style = "#1b1528"
  pen.fill(@masonry)
  pen.restore()
  trace_line(pen, [Point(-213, 132), Point(213, 132)])
  stroke(pen, "#3a3150", 4.0)
  for door in -3..=3 {
    pen.begin_path()
    pen.ellipse(58 * door, ground, 19, 46, 0, pi, tau)
    fill(pen, "#110d1a")
    stroke(pen, "#3a3150", 3.0)
  }
}

// The joints go on after the sunlight, so that it seems to lie on the stones.
pub fn Square.draw_paving(self, pen: Pen) {
  pen.fill_style = "rgb(12 8 22 / 0.3)"
  pen.fill(@paving)
}

fn fill_band(pen: Pen, top: F64, bottom: F64, from: (F64, Str), to: (F64, Str)) {
  shade = pen.create_linear_gradient(0, from.0, 0, to.0)
  shade.add_color_stop(0, from.1)
  shade.add_color_stop(1, to.1)
  pen.fill_style = shade
  pen.fill_rect(-far, top, 2.0 * far, bottom - top)
}
