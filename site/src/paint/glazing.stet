// The panes as shapes to fill, each glowing with the colour that leads in it.
import browser
import ../rules/grid { cell_count, centre_of, window_radius }
import ../rules/panes { Panes }
import ../rules/point { Point }
import ../rules/tally { Tally }
import ./drawing { Pen }
import ./spacing { Plate }

data Colour { red: F64, green: F64, blue: F64 }
Colour is vector

const ruby_glass = Colour { red: 172, green: 14, blue: 60 }
const amber_glass = Colour { red: 255, green: 146, blue: 10 }
const tied_glass = Colour { red: 70, green: 122, blue: 160 }

// `outline` is made of `strips`. The label goes at `heart`, or has a thread back to it.
// `lean` is -1 for ruby, 0 for a tie and 1 for amber, and is in between while the colour changes.
pub data PaneShape { outline: Path2D, strips: List<Plate>, heart: Point, lean: F64 }

pub fn cut_shapes(panes: Panes, tallies: [Tally], hearts: [Point]) -> List<PaneShape> {
  strips = strips_of(panes)
  List.filled_by(panes.count, pane => PaneShape {
    outline: outline_of(strips[pane]),
    strips: strips[pane],
    heart: hearts[pane],
    lean: lean_of(tallies[pane]),
  })
}

// Each run of a pane's cells becomes a rectangle, whose ragged ends are hidden under the lead.
pub fn strips_of(panes: Panes) -> List<List<Plate>> {
  var strips = List.filled(panes.count, List<Plate>()), start = 0
  for cell in 1..cell_count {
    if panes.in_cell(cell) == panes.in_cell(start) { continue }
    if panes.in_cell(start) is some(pane) {
      centre = centre_of(start).toward(centre_of(cell - 1), 0.5)
      strips[pane].push(Plate { centre, width: F64(cell - start) + 0.4, height: 1.4 })
    }

    start = cell
  }

  strips
}

fn outline_of(strips: [Plate]) -> Path2D {
  outline = Path2D()
  for strip in strips {
    corner = strip.centre - Point(strip.width, strip.height) / 2.0
    outline.rect(corner.x, corner.y, strip.width, strip.height)
  }

  outline
}

fn lean_of(tally: Tally) -> F64 {
  match tally.leader() {
    some(:ruby) => -1.0
    some(:amber) => 1.0
    none => 0.0
  }
}

// A pane takes a third of a second to go from one colour to the other.
pub fn PaneShape.follow(edit self, tally: Tally, seconds: F64) {
  @lean += (lean_of(tally) - @lean).clamp(-6.0 * seconds, 6.0 * seconds)
}

// The pane's red, green and blue, as in "172 14 60".
pub fn PaneShape.rgb(self, brightness: F64) -> Text {
  full = if @lean < 0.0 { ruby_glass } else { amber_glass }
  mixed = (tied_glass + (full - tied_glass) * @lean.abs()) * brightness
  "{mixed.red.to_fixed(0)} {mixed.green.to_fixed(0)} {mixed.blue.to_fixed(0)}"
}

pub fn draw_panes(pen: Pen, shapes: [PaneShape], brightness: F64) {
  for shape in shapes {
    light = pen.create_radial_gradient(-12, -18, 0, 0, 0, window_radius)
    light.add_color_stop(0, "rgb({shape.rgb(1.12 * brightness)})")
    light.add_color_stop(1, "rgb({shape.rgb(0.78 * brightness)})")
    pen.fill_style = light
    pen.fill(shape.outline)
  }
}
