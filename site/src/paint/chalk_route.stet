// The glazier's route, chalked on the glass for the player to trace.
import browser
import ../rules/point { Point }
import ../rules/routes { Route }
import ./drawing { Pen, chalk, disc, ink, placed, stroke, stroke_dashed, trace_line, write }

// Each cut has its number on the frame, where it begins.
pub fn draw_chalk_route(pen: Pen, route: Route) {
  for cut in route {
    trace_line(pen, cut)
    stroke_dashed(pen, "rgb(20 16 28 / 0.45)", 1.9, [2.5, 3.0])
    stroke_dashed(pen, "#d9f6ff", 1.0, [2.5, 3.0])
  }

  for i, cut in route {
    start = cut[0] * 1.08
    disc(pen, start, 5.0, chalk)
    stroke(pen, ink, 0.8)
    placed(pen, start, 0.4, () => write(pen, "{i + 1}", Point {}, 16, ink))
  }
}
