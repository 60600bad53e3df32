// The fractures in a pane that's going to crack.
import browser
import math { tau }
import random { Rng }
import ../rules/point { Point, polar }
import ./drawing { Pen, ink, stroke }
import ./glazing { PaneShape }

// Hairline fractures spread through the day, and open up when `time` gets to 1.
pub fn draw_fractures(pen: Pen, shape: PaneShape, time: F64) {
  var rng = random.new(shape.heart.x.to_int_clamped())
  pen.save()
  pen.clip(shape.outline)
  pen.begin_path()
  for arm in 0..9 {
    trace_fracture(pen, edit rng, shape.heart, tau * F64(arm) / 9.0, 4.0 + 12.0 * time * time)
  }

  if time >= 1.0 {
    pen.fill_style = "rgb(190 190 210 / 0.3)"
    pen.fill(shape.outline)
    stroke(pen, ink, 1.3)
  }

  stroke(pen, "rgb(255 255 255 / {0.5 + 0.5 * time})", 0.3 + 0.25 * time)
  pen.restore()
}

// Every joint is worked out, drawn or not, so that a fracture keeps its shape as it grows.
fn trace_fracture(pen: Pen, edit rng: Rng, start: Point, angle: F64, joints_shown: F64) {
  var from = start
  for joint in 0..16 {
    to = from + polar(angle + rng.float() - 0.5, 4.0 + 6.0 * rng.float())
    twig = from + polar(angle + 2.4 * rng.float() - 1.2, 7.0 * rng.float())
    grown = min(joints_shown - F64(joint), 1.0)
    if grown > 0.0 {
      for end in [from.toward(to, grown), from.toward(twig, grown)] {
        pen.move_to(from.x, from.y)
        pen.line_to(end.x, end.y)
      }
    }

    from = to
  }
}
