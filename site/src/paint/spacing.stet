// Keeps the labels where they can be read.
import ../rules/point { Point }

const gap = 0.5

// The room that a label takes up, in the window's units.
pub data Plate { centre: Point, width: F64, height: F64 }

// Moves each plate a little, if it has to, so that it's within `edge` of the centre in both
// directions and covers no other. They overlap only if a stack of them is too tall to fit.
pub fn space_out(plates: [Plate], edge: F64) -> List<Plate> {
  var spaced = plates.map(plate => plate.within(edge))
  from_the_top = List.filled_by(plates.size, i => i).sorted_by(i => plates[i].centre.y)

  // Each is pushed down by those above it, and then back up by any that have reached the bottom.
  for (order, direction) in [(from_the_top, 1.0), (from_the_top.reversed(), -1.0)] {
    for done, i in order {
      for earlier in order[..done] { spaced[i] = spaced[i].pushed_by(spaced[earlier], direction) }
      spaced[i] = spaced[i].within(edge)
    }
  }

  spaced
}

fn Plate.within(self, edge: F64) -> Plate {
  (across, down) = (max(edge - @width / 2.0, 0.0), max(edge - @height / 2.0, 0.0))
  Plate { ..self, centre: Point(@centre.x.clamp(-across, across), @centre.y.clamp(-down, down)) }
}

// `direction` is 1 for down, and -1 for up.
fn Plate.pushed_by(self, other: Plate, direction: F64) -> Plate {
  apart = @centre - other.centre
  if apart.x.abs() >= (@width + other.width) / 2.0 + gap { return self }
  overlap = (@height + other.height) / 2.0 + gap - apart.y * direction
  Plate { ..self, centre: @centre + Point(0, max(overlap, 0.0) * direction) }
}
