// The festivities, and the routes that tell a player where each is going.
import browser
import ../rules/outing { band_distance }
import ../rules/point { Point }
import ../rules/road { Road }
import ../rules/town { Party }
import ./drawing { Pen, chalk, stroke, trace_circle, trace_line }
import ./frame { draw_bell }
import ./landmarks

const paving = "rgb(255 240 225 / 0.15)"
const marking = "rgb(255 248 231 / 0.6)"

// `time` is the time of day, and `seconds` keeps things moving when that stands still.
pub fn draw_festivity(pen: Pen, party: Party, time: F64, seconds: F64) {
  match party.outing {
    :gossip(fountain) => landmarks.draw_fountain(pen, fountain, seconds)
    :band(street) => {
      draw_parade_route(pen, street, seconds)
      along = band_distance(street, party.votes.size, time)
      facing = if street.at(street.length()).x < street.at(0).x { -1.0 } else { 1.0 }
      landmarks.draw_band(pen, street.at(along), facing, seconds)
    }
    :conga(street) => draw_parade_route(pen, street, seconds)
    :cakes(stall, _, lawn) => {
      draw_arrows(pen, Road([stall, lawn]), seconds)
      landmarks.draw_cake(pen, stall)
      landmarks.draw_tree(pen, lawn)
    }
    :coats(from, home) => {
      draw_arrows(pen, Road([from, home]), seconds)
      landmarks.draw_home(pen, home)
    }
    :carousel(hub, radius) => draw_carousel(pen, party, hub, radius, time)
  }
}

// Where a party's band is, if it follows one.
pub fn band_at(party: Party, time: F64) -> Point? {
  :band(street) = party.outing else return none
  street.at(band_distance(street, party.votes.size, time))
}

// A bell stands at the end, which the head of the parade gets to as the real one rings.
fn draw_parade_route(pen: Pen, street: Road, seconds: F64) {
  trace_line(pen, street.points)
  stroke(pen, paving, 8.0)
  draw_arrows(pen, street, seconds)
  draw_bell(pen, street.at(street.length() + 7.0), 0.85, chalk)
}

fn draw_arrows(pen: Pen, street: Road, seconds: F64) {
  gap = 9.0
  pen.begin_path()
  var along = 2.0 + (seconds * 3.0).floor_mod(gap)
  while along < street.length() {
    (left, tip, right) =
      (street.beside(along - 1.4, -1.4), street.at(along), street.beside(along - 1.4, 1.4))
    pen.move_to(left.x, left.y)
    pen.line_to(tip.x, tip.y)
    pen.line_to(right.x, right.y)
    along += gap
  }

  stroke(pen, marking, 0.55)
}

fn draw_carousel(pen: Pen, party: Party, hub: Point, radius: F64, time: F64) {
  trace_circle(pen, hub, radius)
  stroke(pen, paving, 8.0)
  seats = party.members_at(time).map(rider => rider.at)
  for seat in seats {
    trace_line(pen, [hub, seat])
    stroke(pen, marking, 0.3)
  }

  landmarks.draw_canopy(pen, hub, radius / 3.0, (seats[0] - hub).angle())
}
