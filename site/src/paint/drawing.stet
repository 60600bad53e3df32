// Short ways to draw the shapes and words that the whole picture is made of.
import browser
import math { tau }
import ../rules/point { Point }

pub type Pen = CanvasRenderingContext2D

pub const ink = "#14101c"
pub const chalk = "#fff8e7"

pub fn trace_circle(pen: Pen, at: Point, radius: F64) {
  pen.begin_path()
  pen.arc(at.x, at.y, radius, 0, tau)
}

pub fn trace_line(pen: Pen, points: [Point]) {
  pen.begin_path()
  for point in points { pen.line_to(point.x, point.y) }
}

pub fn trace_shape(pen: Pen, corners: [Point]) {
  trace_line(pen, corners)
  pen.close_path()
}

pub fn fill(pen: Pen, colour: Str) {
  pen.fill_style = colour
  pen.fill()
}

pub fn stroke(pen: Pen, colour: Str, width: F64) {
  pen.stroke_style = colour
  pen.line_width = width
  pen.stroke()
}

pub fn stroke_dashed(pen: Pen, colour: Str, width: F64, dashes: [F64]) {
  pen.set_line_dash(dashes)
  stroke(pen, colour, width)
  pen.set_line_dash([])
}

pub fn disc(pen: Pen, at: Point, radius: F64, colour: Str) {
  trace_circle(pen, at, radius)
  fill(pen, colour)
}

// A light that fades to nothing at `radius`. `rgb` is three numbers, as in "255 200 90".
pub fn glow(pen: Pen, at: Point, radius: F64, rgb: Str, strength: F64) {
  light = pen.create_radial_gradient(at.x, at.y, 0, at.x, at.y, radius)
  light.add_color_stop(0, "rgb({rgb} / {strength})")
  light.add_color_stop(1, "rgb({rgb} / 0)")
  pen.fill_style = light
  trace_circle(pen, at, radius)
  pen.fill()
}

// Draws something with its origin at `at`, and then puts the pen back as it was.
pub fn placed(pen: Pen, at: Point, scale: F64, draw: fn()) {
  pen.save()
  pen.translate(at.x, at.y)
  pen.scale(scale, scale)
  draw()
  pen.restore()
}

pub fn font_of(height: Int) -> Text { "600 {height}px system-ui, sans-serif" }

pub fn set_type(pen: Pen, height: Int) {
  pen.font = font_of(height)
  pen.text_align = :center
  pen.text_baseline = :middle
}

pub fn write(pen: Pen, text: Str, at: Point, height: Int, colour: Str) {
  set_type(pen, height)
  pen.fill_style = colour
  pen.fill_text(text, at.x, at.y + 1.0)
}
