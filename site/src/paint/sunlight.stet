// The light that the finished window throws across the square.
import browser
import random
import ../rules/grid { window_radius }
import ../rules/panes { Panes }
import ../rules/point { Point, polar }
import ./drawing { Pen, disc, glow, trace_shape }
import ./glazing { PaneShape }

// The light lands stretched, slanted and upside down, since the top of the window throws furthest.
const landing = Point(28, 338)
const stretch = 2.45
const slant = -0.85
const depth = -1.12

fn thrown(point: Point) -> Point {
  landing + Point(stretch * point.x + slant * point.y, depth * point.y)
}

// Draws the window's glass where its light lands.
pub fn on_the_ground(pen: Pen, strength: F64, draw: fn()) {
  pen.save()
  pen.transform(stretch, 0, slant, depth, landing.x, landing.y)
  pen.global_alpha = strength
  glow(pen, Point {}, 150.0, "255 150 110", 0.8)
  draw()
  pen.global_composite_operation = :lighter
  glow(pen, Point {}, 115.0, "255 190 130", 0.22)
  pen.restore()
}

// Each shaft has the colour of the pane that it comes through, and a speck of dust drifting in it.
pub fn draw_shafts(pen: Pen, panes: Panes, shapes: [PaneShape], strength: F64, seconds: F64) {
  var rng = random.new(11)
  pen.save()
  pen.global_composite_operation = :lighter
  for shaft in 0..56 {
    from = polar(F64(shaft) * 2.4, (window_radius - 8.0) * (F64(shaft) / 56.0).sqrt())
    (to, half_width) = (thrown(from), Point(2.0 + 7.0 * rng.float(), 0))
    shimmer = 0.085 + 0.035 * (seconds * 0.8 + F64(shaft)).sin()
    rgb = shapes[panes.at(from)].rgb(1.3)
    light = pen.create_linear_gradient(from.x, from.y, to.x, to.y)
    light.add_color_stop(0, "rgb({rgb} / 0)")
    light.add_color_stop(0.3, "rgb({rgb} / {shimmer * strength})")
    light.add_color_stop(1, "rgb({rgb} / 0)")
    pen.fill_style = light
    trace_shape(pen, [
      from - half_width,
      from + half_width,
      thrown(from + half_width),
      thrown(from - half_width),
    ])
    pen.fill()

    drift = (rng.float() + seconds * 0.015).floor_mod(1.0)
    disc(
      pen,
      from.toward(to, drift),
      0.9,
      "rgb(255 235 200 / {2.4 * drift * (1.0 - drift) * strength})",
    )
  }

  pen.restore()
}
