// The things that people do on carnival day. Where someone stands depends only on the time, so a
// day is the same whenever it's played, whatever the bead does.
import math { pi, tau }
import ./point { Point, polar }
import ./road { Road }

// How far apart people stand.
pub const elbow_room = 6.2

const golden_angle = 2.39996

// The band marches this far ahead of its first followers.
const band_lead = 11.0

pub type Outing =
  | gossip(fountain: Point)
  | band(Road)
  | conga(Road)
  | cakes(stall: Point, queue_toward: Point, lawn: Point)
  | coats(from: Point, home: Point)
  | carousel(hub: Point, radius: F64)

// Where one member of a party of `size` stands. `time` runs from 0 at the start to 1 at the bell.
pub fn Outing.place(self, member: Int, size: Int, time: F64) -> Point {
  match self {
    :gossip(fountain) => fountain + huddle(member) + fidget(member, time)
    :band(road) => {
      along = band_distance(road, size, time) - band_lead - F64(member / 2) * elbow_room
      road.beside(along, (F64(member % 2) - 0.5) * elbow_room)
    }
    :conga(road) => {
      along = head_distance(road, F64(size - 1) * elbow_room, time) - F64(member) * elbow_room
      road.beside(along, 1.6 * (time * 90.0 - F64(member)).sin())
    }
    :cakes(stall, queue_toward, lawn) => {
      // Two thirds of the queue have been served by the bell.
      waiting = F64(member) + 0.5 - time * (F64(size * 2 / 3) + 0.5)
      step = polar((queue_toward - stall).angle(), elbow_room)
      in_queue = stall + step * (1.5 + max(waiting, 0.0))
      in_queue.toward(lawn + huddle(member), ease(-waiting)) + fidget(member, time)
    }
    :coats(from, home) => {
      leaves = 0.3 + 0.35 * F64(member) / F64(size)
      from.toward(home, ease((time - leaves) / 0.3)) + huddle(member) + fidget(member, time)
    }
    // It makes two and a half turns, so each rider ends up opposite where they got on.
    :carousel(hub, radius) => hub + polar(tau * F64(member) / F64(size) + 5.0 * pi * time, radius)
  }
}

// How far along its road a band with this many followers has marched.
pub fn band_distance(road: Road, followers: Int, time: F64) -> F64 {
  head_distance(road, band_lead + F64((followers - 1) / 2) * elbow_room, time)
}

// A procession starts with its tail at one end of the road, and its head gets to the other at the
// bell.
fn head_distance(road: Road, procession_length: F64, time: F64) -> F64 {
  procession_length + (road.length() - procession_length) * time
}

// A spiral of places, with room in the middle for whatever people have gathered round.
fn huddle(member: Int) -> Point {
  polar(F64(member) * golden_angle, 4.0 * F64(member + 4).sqrt())
}

fn fidget(member: Int, time: F64) -> Point {
  Point((time * 53.0 + F64(member) * 1.7).sin(), (time * 41.0 + F64(member) * 2.9).cos()) * 0.6
}

// Goes smoothly from 0 to 1 as its argument does, and stays level outside that.
pub fn ease(fraction: F64) -> F64 {
  part = fraction.clamp(0.0, 1.0)
  part * part * (3.0 - 2.0 * part)
}
