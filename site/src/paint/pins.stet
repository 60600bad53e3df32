// The player's plan. It's green and unbroken, so that it's taken for neither lead nor chalk.
import browser
import ../rules/point { Point }
import ./drawing { Pen, chalk, disc, ink, placed, stroke, trace_circle, trace_line, write }

const green = "#5fe3b0"

pub fn draw_thread(pen: Pen, lines: [List<Point>]) {
  for line in lines {
    trace_line(pen, line)
    stroke(pen, "#0b5c40", 1.7)
    stroke(pen, green, 1.1)
  }
}

// Like a label, a pin is laid out in pixels, each of which takes `size` of the window's units.
pub fn draw_pins(pen: Pen, pins: [Point], size: F64) {
  for i, pin in pins {
    placed(pen, pin, size, () => {
      disc(pen, Point {}, 12.0, green)
      stroke(pen, ink, 2.0)
      write(pen, "{i + 1}", Point {}, 14, ink)
    })
  }
}

// It's wide enough to go round a pin.
pub fn draw_cursor(pen: Pen, at: Point, size: F64) {
  placed(pen, at, size, () => {
    trace_circle(pen, Point {}, 18.0)
    stroke(pen, ink, 7.0)
    stroke(pen, chalk, 4.0)
  })
}
