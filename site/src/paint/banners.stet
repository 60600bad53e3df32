// Next year's banners, and the town that has come out to see them.
import browser
import math { pi, tau }
import random
import ../rules/point { Point }
import ../rules/tally { Vote }
import ./drawing { Pen, chalk, disc, fill, ink, placed, stroke, trace_line, trace_shape }
import ./frame { draw_bell }
import ./square { ground }

table cloth(vote: Vote) -> Str {
  :ruby  => "#d81f52"
  :amber => "#ffb327"
}

// After a tie, the two colours take turns.
fn colour_of(winner: Vote?, position: Int) -> Str { cloth(winner else Vote.all[position % 2]) }

// `unfurled` runs from 0 to 1.
pub fn draw_banners(pen: Pen, winner: Vote?, unfurled: F64, seconds: F64) {
  if unfurled <= 0.0 { return }
  for i, side in [-1.0, 1.0] {
    placed(pen, Point(168.0 * side, -104), 1.0, () => {
      draw_banner(pen, colour_of(winner, i), 205.0 * unfurled, 3.0 * (seconds + side).sin())
    })

    for height in [-120.0, -40.0] {
      draw_bunting(pen, Point(215.0 * side, height), winner, unfurled, seconds)
    }
  }
}

fn draw_banner(pen: Pen, colour: Str, length: F64, sway: F64) {
  hem = [Point(22.0 + sway, length), Point(sway, length * 0.88), Point(sway - 22.0, length)]
  trace_shape(pen, [Point(-22, 0), Point(22, 0), hem[0], hem[1], hem[2]])
  fill(pen, colour)
  stroke(pen, chalk, 1.2)
  draw_bell(pen, Point(sway * 0.3, length * 0.3), length / 60.0, chalk)
  trace_line(pen, [Point(-27, 0), Point(27, 0)])
  stroke(pen, "#8d82a5", 3.5)
}

fn draw_bunting(pen: Pen, from: Point, winner: Vote?, unfurled: F64, seconds: F64) {
  knots = List.filled_by(49, i => {
    from + Point(from.x.sign() * 17.0 * F64(i), 42.0 * (pi * F64(i) / 24.0).sin().abs())
  })

  for i in 1..knots.size {
    tip = knots[i - 1].toward(knots[i], 0.5)
      + Point(2.5 * (seconds * 3.0 + F64(i)).sin(), 19) * unfurled
    trace_shape(pen, [knots[i - 1], knots[i], tip])
    fill(pen, colour_of(winner, i))
    stroke(pen, ink, 0.6 * unfurled)
  }
}

// Everyone on the roll stands along the front of the hall, and the winners jump for joy.
pub fn draw_onlookers(pen: Pen, roll: [Vote], winner: Vote?, seconds: F64) {
  var rng = random.new(2)
  for i, vote in roll {
    feet = Point(
      620.0 * ((F64(i) * 0.618).floor_mod(1.0) - 0.5),
      ground + 8.0 + 22.0 * F64(i) / F64(roll.size),
    )
    beat = (seconds * 6.0 + tau * rng.float()).sin()
    hop = if winner == vote { 4.0 * max(beat, 0.0) } else { 0.0 }
    pen.begin_path()
    pen.ellipse(feet.x, feet.y - hop, 4.4, 13, 0, pi, tau)
    fill(pen, cloth(vote))
    disc(pen, feet + Point(0, -15.0 - hop), 2.9, "#f3d3b8")
  }
}
