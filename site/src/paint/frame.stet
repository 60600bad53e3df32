// The stone frame. Its ring of little windows is the clock, and lights up as the bell gets nearer.
import browser
import math { pi, tau }
import ../rules/grid { window_radius }
import ../rules/joints { rim_width }
import ../rules/point { Point }
import ./drawing { Pen, disc, fill, ink, placed, stroke, trace_circle }

pub const frame_radius = 119.0

const light_count = 48

pub fn draw_frame(pen: Pen, time: F64) {
  disc(pen, Point(0, 2.5), frame_radius + 2.0, "rgb(0 0 0 / 0.35)")
  disc(pen, Point {}, frame_radius, "#463e55")
  stroke(pen, "#6b6180", 1.2)
  disc(pen, Point {}, frame_radius - 2.6, "#2b2538")
  for i in 1..light_count {
    share = F64(i) / F64(light_count)
    draw_light(pen, tau * share - pi / 2.0, i % 4 == 0, time >= share)
  }

  top = Point(0, -111)
  disc(pen, top, 8.4, "#1d2a66")
  stroke(pen, "#8d82a5", 1.0)
  draw_bell(pen, top, 1.35, "#ffe9a8")

  // This shows wherever there's no pane, so it's the colour of solder.
  disc(pen, Point {}, window_radius + 1.5, "#57546a")
}

// Each light is a pointed arch of two halves.
fn draw_light(pen: Pen, angle: F64, is_green: Bool, is_lit: Bool) {
  (hue, lightness) = (if is_green { 168 } else { 220 }, if is_lit { 54 } else { 19 })
  pen.save()
  pen.rotate(angle)
  for side in [-1, 1] {
    pen.begin_path()
    pen.move_to(103, 0)
    pen.line_to(103, 5.6 * F64(side))
    pen.quadratic_curve_to(112, 6.8 * F64(side), 116, 0)
    pen.close_path()
    fill(pen, "hsl({hue + 5 * side} 70% {lightness + 3 * side}%)")
    stroke(pen, ink, 0.6)
  }

  pen.restore()
}

pub fn draw_rim(pen: Pen) {
  trace_circle(pen, Point {}, window_radius)
  stroke(pen, ink, rim_width)
  stroke(pen, "#77738c", 1.1)
}

pub fn draw_bell(pen: Pen, at: Point, size: F64, colour: Str) {
  placed(pen, at, size, () => {
    disc(pen, Point(0, 3), 1.0, colour)
    pen.begin_path()
    pen.move_to(-3.8, 2.5)
    pen.bezier_curve_to(-1.6, 0.6, -3.2, -3.8, 0, -3.8)
    pen.bezier_curve_to(3.2, -3.8, 1.6, 0.6, 3.8, 2.5)
    pen.close_path()
    stroke(pen, ink, 0.8)
    fill(pen, colour)
  })
}
