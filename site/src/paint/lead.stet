// The lines of lead, and the molten bead that lays them.
import browser
import ../rules/grid { window_radius }
import ../rules/joints { lead_width }
import ../rules/point { Point, polar }
import ./drawing { Pen, chalk, disc, glow, ink, stroke, trace_circle, trace_line }

const shadow = "rgb(44 28 52 / 0.45)"

// Lead takes this many ticks to cool.
const cooling_ticks = 90

pub fn draw_lead(pen: Pen, lines: [List<Point>]) {
  // Each layer is finished before the next, so that lines which cross look soldered together.
  for (colour, width) in [(ink, lead_width), ("#57546a", 1.6), ("#9794ab", 0.5)] {
    for line in lines {
      trace_line(pen, line)
      stroke(pen, colour, width)
    }
  }
}

// The soft shadow that the lead casts in sunlight.
pub fn draw_lead_shadow(pen: Pen, lines: [List<Point>]) {
  for width in [6.0, 4.5, lead_width] {
    trace_circle(pen, Point {}, window_radius)
    stroke(pen, shadow, width)
    for line in lines {
      trace_line(pen, line)
      stroke(pen, shadow, width)
    }
  }
}

// The end of the latest line is still hot. `idle_ticks` is how long ago it was finished.
pub fn draw_heat(pen: Pen, line: [Point], idle_ticks: Int) {
  for age in reverse idle_ticks..cooling_ticks {
    end = line.size - (age - idle_ticks)
    if end < 2 { continue }
    heat = 1.0 - F64(age) / F64(cooling_ticks)
    trace_line(pen, line[end - 2..end])
    stroke(pen, "hsl({10.0 + 40.0 * heat} 100% {45.0 + 50.0 * heat * heat}% / {heat * 0.8})", 1.9)
  }
}

pub fn draw_bead(pen: Pen, at: Point, seconds: F64) {
  glow(pen, at, 17.0, "255 236 190", 0.7)
  for spark in 0..7 {
    life = seconds * 1.7 + F64(spark) / 7.0
    age = life - life.floor()
    flight = polar(life.floor() * 5.1 + F64(spark) * 2.4, 3.0 + 9.0 * age)
    disc(pen, at + flight, 0.7 * (1.0 - age), "#fff3c4")
  }

  disc(pen, at, 3.3, "#fff")
  stroke(pen, "#ff8a2a", 1.0)
}

// Shows where the bead has been sent.
pub fn draw_aim(pen: Pen, aim: Point) {
  trace_circle(pen, aim, 3.6)
  stroke(pen, ink, 1.6)
  stroke(pen, chalk, 0.8)
  disc(pen, aim, 0.8, chalk)
}
