// Keeps the labels where they can be read.
import math { tau }
import ../rules/point { Point, polar }

const gap = 0.5

// Someone at the edge of a pane is drawn about this far beyond its glass.
const overhang = 3.0

// A label looks for room in this many directions, a step at a time.
const directions = 24
const step = 3.0

// It goes up to this much further, so as not to cover another small pane instead.
const longest_detour = 30.0

// The room that a label or a strip of glass takes up, in the window's units.
pub data Plate { centre: Point, width: F64, height: F64 }

// Moves each plate a little, if it has to, so that it's within `edge` of the centre in both
// directions and covers no other. They overlap only if a stack of them is too tall to fit.
pub fn space_out(plates: [Plate], edge: F64) -> List<Plate> {
  var spaced = plates.map(plate => plate.within(edge))
  from_the_top = List.filled_by(plates.size, i => i).sorted_by(i => plates[i].centre.y)

  // Each is pushed down by those above it, and then back up by any that have reached the bottom.
  for (order, direction) in [(from_the_top, 1.0), (from_the_top.reversed(), -1.0)] {
    for done, i in order {
      for earlier in order[..done] { spaced[i] = spaced[i].pushed_by(spaced[earlier], direction) }
      spaced[i] = spaced[i].within(edge)
    }
  }

  spaced
}

// Spaces the plates out, and stands each clear of the strips that `glass` has for it, if any. With
// no room for that, it stays where `space_out` put it.
pub fn stand_clear(wanted: [Plate], glass: [List<Plate>], edge: F64) -> List<Plate> {
  var plates = space_out(wanted, edge)

  // One that's hemmed in tries again, once the others have moved.
  for is_retry in [false, true] {
    for i, own in glass {
      if own.is_empty() or (is_retry and not plates[i].is_near(own, overhang)) { continue }
      others = plates[..i] + plates[i + 1..]
      if wanted[i].moved_off(own, others, glass, edge) is some(moved) { plates[i] = moved }
    }
  }

  plates
}

// A place close by that's within `edge`, and clear of its own glass and of the other plates.
fn Plate.moved_off(
  self,
  own: [Plate],
  others: [Plate],
  all_glass: [List<Plate>],
  edge: F64,
) -> Plate? {
  var nearest: Plate? = none, detour = 0.0
  for steps in 0..(2.0 * edge / step).to_int_clamped() {
    for turn in 0..directions {
      offset = polar(tau * F64(turn) / F64(directions), step * F64(steps))
      place = Plate { ..self, centre: @centre + offset }.within(edge)
      if place.is_near(own, overhang) or place.is_near(others, gap) { continue }
      if not all_glass.any(strips => place.is_near(strips, overhang)) { return place }
      if nearest is none { nearest = place }
    }

    if nearest is not none { detour += step }
    if detour > longest_detour { break }
  }

  nearest
}

// This is 0 for a point that the plate covers.
pub fn Plate.distance_to(self, point: Point) -> F64 {
  apart = point - @centre
  Point(max(apart.x.abs() - @width / 2.0, 0.0), max(apart.y.abs() - @height / 2.0, 0.0)).length()
}

fn Plate.is_near(self, others: [Plate], margin: F64) -> Bool {
  others.any(other => {
    (@centre.x - other.centre.x).abs() < (@width + other.width) / 2.0 + margin
      and (@centre.y - other.centre.y).abs() < (@height + other.height) / 2.0 + margin
  })
}

fn Plate.within(self, edge: F64) -> Plate {
  (across, down) = (max(edge - @width / 2.0, 0.0), max(edge - @height / 2.0, 0.0))
  Plate { ..self, centre: Point(@centre.x.clamp(-across, across), @centre.y.clamp(-down, down)) }
}

// `direction` is 1 for down, and -1 for up.
fn Plate.pushed_by(self, other: Plate, direction: F64) -> Plate {
  apart = @centre - other.centre
  if apart.x.abs() >= (@width + other.width) / 2.0 + gap { return self }
  overlap = (@height + other.height) / 2.0 + gap - apart.y * direction
  Plate { ..self, centre: @centre + Point(0, max(overlap, 0.0) * direction) }
}
