// The residents. Ruby ones are diamonds and amber ones are round, so colour isn't the only clue.
import browser
import ../rules/point { Point }
import ../rules/tally { Chip, Vote }
import ./drawing { Pen, disc, fill, ink, stroke, trace_circle, trace_shape }

pub table colour_of(vote: Vote) -> Str {
  :ruby  => "#ff5a80"
  :amber => "#ffcf3f"
}

fn trace_chip(pen: Pen, chip: Chip) {
  match chip.vote {
    :ruby => trace_shape(
      pen,
      [Point(0, -3), Point(2.7, 0), Point(0, 3), Point(-2.7, 0)].map(it => chip.at + it),
    )
    :amber => trace_circle(pen, chip.at, 2.3)
  }
}

pub fn draw_chip(pen: Pen, chip: Chip) {
  trace_chip(pen, chip)
  stroke(pen, ink, 1.5)
  fill(pen, colour_of(chip.vote))
  disc(pen, chip.at + Point(-0.5, -0.8), 0.75, "rgb(255 255 255 / 0.85)")
}

// A faint outline of a resident, for the place where they'll be at the bell.
pub fn draw_ghost(pen: Pen, chip: Chip) {
  trace_chip(pen, chip)
  fill(pen, "rgb(20 16 28 / 0.3)")
  stroke(pen, if chip.vote == :ruby { "#ffc2d0" } else { "#fff0a8" }, 0.5)
}
