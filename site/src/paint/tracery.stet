// The pattern in the glass: a rose of petals, with the town's houses round its edge. It's all
// light and shade, so it's painted once and laid over whatever colours the panes have.
import browser
import math { pi, tau }
import random { Rng }
import ../rules/grid { window_radius }
import ../rules/point { Point, polar }
import ./drawing { Pen, fill, stroke, trace_circle, trace_shape }

const pixels = 1400

pub fn paint_tracery() -> HTMLCanvasElement {
  sheet = document.create_element("canvas")
  sheet.width = pixels
  sheet.height = pixels
  pen = sheet.get_context("2d") else return sheet
  scale = F64(pixels) / (2.0 * window_radius)
  pen.set_transform(scale, 0, 0, scale, pixels / 2, pixels / 2)

  var rng = random.new(7)
  all_round(pen, 48, 0.0, () => ray(pen, edit rng))
  all_round(pen, 12, pi / 12.0, () => petal(pen, edit rng, 44.0, 87.0, 21.0))
  all_round(pen, 12, 0.0, () => petal(pen, edit rng, 13.0, 66.0, 15.0))
  all_round(pen, 12, 0.0, () => roundel(pen, edit rng, 77.0, 5.0))
  all_round(pen, 6, 0.0, () => roundel(pen, edit rng, 8.6, 4.3))
  all_round(pen, 60, 0.0, () => house(pen, edit rng))
  sheet
}

fn all_round(pen: Pen, count: Int, offset: F64, draw: fn()) {
  for i in 0..count {
    pen.save()
    pen.rotate(offset + tau * F64(i) / F64(count))
    draw()
    pen.restore()
  }
}

// No two pieces of hand-blown glass let through quite the same light.
fn tint(pen: Pen, edit rng: Rng) {
  rgb = if rng.chance(0.55) { "255 225 190" } else { "30 0 40" }
  fill(pen, "rgb({rgb} / {0.02 + rng.float() * 0.11})")
  stroke(pen, "rgb(20 8 28 / 0.27)", 0.45)
}

fn ray(pen: Pen, edit rng: Rng) {
  var inner = 13.0
  while inner < window_radius {
    outer = min(inner + 12.0 + rng.float() * 22.0, window_radius)
    trace_shape(pen, [
      polar(0, inner),
      polar(0, outer),
      polar(tau / 48.0, outer),
      polar(tau / 48.0, inner),
    ])
    fill(pen, "rgb(20 0 30 / {rng.float() * 0.13})")
    inner = outer
  }
}

fn petal(pen: Pen, edit rng: Rng, base: F64, tip: F64, width: F64) {
  for side in [-width, width] {
    pen.begin_path()
    pen.move_to(base, 0)
    pen.bezier_curve_to(base + 10.0, side * 0.5, tip - 14.0, side * 1.3, tip, 0)
    pen.close_path()
    tint(pen, edit rng)
  }
}

fn roundel(pen: Pen, edit rng: Rng, distance: F64, radius: F64) {
  trace_circle(pen, Point(distance, 0), radius)
  tint(pen, edit rng)
}

// Each house stands on the rim, with its roof toward the centre.
fn house(pen: Pen, edit rng: Rng) {
  eaves = 94.5 - rng.float() * 2.5
  trace_shape(pen, [
    Point(100, -4.4),
    Point(eaves, -4.2),
    Point(eaves - 4.0, 0),
    Point(eaves, 4.2),
    Point(100, 4.4),
  ])
  fill(pen, "rgb(22 8 34 / {0.25 + rng.float() * 0.2})")
  pen.fill_style = "rgb(255 240 200 / 0.35)"
  for y in [-2.4, 1.0] { pen.fill_rect(eaves + 0.6, y, 1.9, 1.4) }
}
