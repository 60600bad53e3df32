// The things that people gather round. None is ruby or amber, since none of them votes.
import browser
import math { pi, tau }
import ../rules/point { Point }
import ./drawing { Pen, chalk, disc, fill, ink, placed, stroke, trace_line, trace_shape }

const blue = "#4f8fe8"
const pale_blue = "#cfe6ff"
const green = "#2fa37a"

fn leaded(pen: Pen, colour: Str) {
  stroke(pen, ink, 1.3)
  fill(pen, colour)
}

pub fn draw_fountain(pen: Pen, at: Point, seconds: F64) {
  disc(pen, at, 4.0, pale_blue)
  stroke(pen, ink, 0.7)
  disc(pen, at, 2.9, blue)
  ripple = (seconds * 0.6).floor_mod(1.0)
  disc(pen, at, 2.9 * ripple, "rgb(255 255 255 / {1.0 - ripple})")
}

pub fn draw_tree(pen: Pen, at: Point) {
  trace_line(pen, [at, at + Point(0, 4.4)])
  stroke(pen, ink, 1.6)
  for (radius, colour) in [(3.0, ink), (2.4, green)] {
    for clump in [Point(-1.7, 0), Point(1.7, 0), Point(0, -2.2)] {
      disc(pen, at + clump, radius, colour)
    }
  }
}

pub fn draw_home(pen: Pen, at: Point) {
  placed(pen, at, 1.0, () => {
    trace_shape(pen, [Point(-3, -1), Point(3, -1), Point(3, 3.4), Point(-3, 3.4)])
    leaded(pen, pale_blue)
    trace_shape(pen, [Point(-4.2, -0.8), Point(0, -4.6), Point(4.2, -0.8)])
    leaded(pen, blue)
    trace_line(pen, [Point(0, 1.5), Point(0, 3)])
    stroke(pen, ink, 1.6)
  })
}

pub fn draw_cake(pen: Pen, at: Point) {
  placed(pen, at, 1.15, () => {
    trace_shape(pen, [Point(-3.6, 0), Point(3.6, 0), Point(2.5, 4.2), Point(-2.5, 4.2)])
    leaded(pen, blue)
    pen.begin_path()
    pen.ellipse(0, 0.2, 4.3, 3.6, 0, pi, tau)
    pen.close_path()
    leaded(pen, chalk)
    disc(pen, Point(0, -4), 1.2, green)
    stroke(pen, ink, 0.5)
  })
}

// The band is a horn, which swells with the beat. `facing` is 1 for right, and -1 for left.
pub fn draw_band(pen: Pen, at: Point, facing: F64, seconds: F64) {
  placed(pen, at, 1.1 + 0.08 * (seconds * 12.0).sin(), () => {
    pen.scale(facing, 1)
    pen.begin_path()
    pen.ellipse(-1.4, 1.2, 2.6, 1.9, 0, 0, tau)
    stroke(pen, ink, 2.0)
    stroke(pen, chalk, 0.9)
    trace_shape(pen, [
      Point(-5.4, -1.3), Point(1.5, -1.5), Point(5, -4), Point(5, 2.4), Point(1.5, -0.1),
      Point(-5.4, -0.3),
    ])
    leaded(pen, chalk)
  })

  for note in 0..2 {
    age = (seconds * 0.7 + F64(note) / 2.0).floor_mod(1.0)
    draw_note(pen, at + Point(facing * (7.0 + 5.0 * age), -3.0 - 8.0 * age), 1.0 - age)
  }
}

fn draw_note(pen: Pen, at: Point, opacity: F64) {
  colour = "rgb(255 248 231 / {opacity})"
  disc(pen, at, 0.9, colour)
  trace_line(pen, [at + Point(0.7, 0), at + Point(0.7, -3.2), at + Point(2, -2.3)])
  stroke(pen, colour, 0.45)
}

pub fn draw_canopy(pen: Pen, hub: Point, radius: F64, angle: F64) {
  disc(pen, hub, radius + 0.7, ink)
  for stripe in 0..12 {
    pen.begin_path()
    pen.move_to(hub.x, hub.y)
    from = angle + tau * F64(stripe) / 12.0
    pen.arc(hub.x, hub.y, radius, from, from + tau / 12.0)
    fill(pen, if stripe % 2 == 0 { blue } else { pale_blue })
  }

  disc(pen, hub, 1.2, ink)
}
