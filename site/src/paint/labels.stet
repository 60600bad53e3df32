// Each pane's running count, and the warning on one that's going to crack.
import browser
import ../rules/outing { ease }
import ../rules/point { Point }
import ../rules/tally { Chip, Tally }
import ./chips { draw_chip }
import ./drawing {
  Pen, chalk, disc, fill, font_of, ink, placed, set_type, stroke, trace_line, write,
}
import ./spacing { Plate, stand_clear }

// Labels are laid out as if in pixels.
const count_width = 112.0
const pill_height = 24.0
const warning_y = 25.0

// A label would hide the people in a pane with fewer cells than this.
pub const roomy_area = 1000

// A label has faded fully by the time that someone is this near it, and starts a little sooner.
const touching = 2.0
const fading_distance = 2.0
const faded_opacity = 0.35

// On a faded pill, the words have an edge of the pill's colour. Pale ones need a broad edge to
// stand out on amber glass. A warning's dark words fill their pill, so a broad edge would hide the
// people.
data Lettering { colour: Str, edge_colour: Str, edge: F64 }
const letter_style = Lettering { colour: "#b9b0d0", edge_colour: ink, edge: 2.5 }
const figure_style = Lettering { colour: chalk, edge_colour: ink, edge: 2.5 }
const warning_style = Lettering { colour: ink, edge_colour: chalk, edge: 1.25 }

// `keep_clear` has the pane's glass if that's too small to stand on, and is otherwise empty.
pub data Label { heart: Point, keep_clear: List<Plate>, letter: Text, votes: Tally, warning: Text? }

// Finding room for many labels is slow, so the answer is kept until the question changes.
pub type Layout {
  question: (List<Plate>, List<List<Plate>>, F64)? = none,
  plates: List<Plate> = [],
}

pub fn Layout.new() -> Layout { Layout {} }

fn Layout.arrange(edit self, take wanted: List<Plate>, take glass: List<List<Plate>>, edge: F64) {
  question = (wanted, glass, edge)
  if @question == question { return }
  @plates = stand_clear(question.0, question.1, edge)
  @question = question
}

// `size` is how many of the window's units a label's pixel takes. No label goes past `edge`.
pub fn draw_labels(
  pen: Pen,
  edit layout: Layout,
  labels: [Label],
  people: [Point],
  size: F64,
  edge: F64,
) {
  layout.arrange(labels.map(it => it.plate(pen, size)), labels.map(it => it.keep_clear), edge)
  places = layout.plates.map(it => it.centre - Point(0, it.height - pill_height * size) / 2.0)
  for i, label in labels {
    // A label that has had to move may be over another pane, so it points back to its own.
    if places[i].distance_to(label.heart) > size * pill_height / 2.0 {
      trace_line(pen, [places[i], label.heart])
      stroke(pen, ink, 2.0 * size)
      disc(pen, label.heart, 4.0 * size, ink)
    }
  }

  for i, label in labels {
    pen.global_alpha = opacity(label.pills(pen, places[i], size), people)
    draw_count(pen, places[i], size, label.letter, label.votes)
    if label.warning is some(warning) { draw_warning(pen, places[i], size, warning) }
  }

  pen.global_alpha = 1.0
}

fn opacity(pills: [Plate], people: [Point]) -> F64 {
  nearest = pills.flat_map(pill => people.map(it => pill.distance_to(it))).min() else return 1.0
  faded_opacity + (1.0 - faded_opacity) * ease((nearest - touching) / fading_distance)
}

// What the label covers, when it's drawn at `at`.
fn Label.pills(self, pen: Pen, at: Point, size: F64) -> List<Plate> {
  count = Plate { centre: at, width: count_width * size, height: pill_height * size }
  words = @warning else return [count]
  below = at + Point(0, warning_y * size)
  [count, Plate { ..count, centre: below, width: warning_width(pen, words) * size }]
}

fn Label.plate(self, pen: Pen, size: F64) -> Plate {
  (width, drop) = match @warning {
    some(warning) => (max(count_width, warning_width(pen, warning)), warning_y)
    none => (count_width, 0.0)
  }

  Plate {
    centre: @heart + Point(0, drop * size / 2.0),
    width: width * size,
    height: (pill_height + drop) * size,
  }
}

fn warning_width(pen: Pen, warning: Str) -> F64 {
  pen.font = font_of(13)
  pen.measure_text(warning).width + 18.0
}

fn draw_count(pen: Pen, at: Point, size: F64, letter: Str, votes: Tally) {
  placed(pen, at, size, () => {
    draw_pill(pen, 0, count_width, "rgb(20 16 28 / 0.82)")
    write_on_pill(pen, letter, Point(-42, 0), 13, letter_style)
    placed(pen, Point(-23, 0), 1.9, () => draw_chip(pen, Chip { vote: :ruby, at: Point {} }))
    write_on_pill(pen, "{votes.ruby}", Point(-4, 0), 15, figure_style)
    placed(pen, Point(19, 0), 1.9, () => draw_chip(pen, Chip { vote: :amber, at: Point {} }))
    write_on_pill(pen, "{votes.amber}", Point(38, 0), 15, figure_style)
  })
}

fn draw_warning(pen: Pen, at: Point, size: F64, warning: Str) {
  placed(pen, at, size, () => {
    draw_pill(pen, warning_y, warning_width(pen, warning), chalk)
    write_on_pill(pen, warning, Point(0, warning_y), 13, warning_style)
  })
}

fn draw_pill(pen: Pen, y: F64, width: F64, colour: Str) {
  pen.begin_path()
  pen.round_rect(-width / 2.0, y - pill_height / 2.0, width, pill_height, pill_height / 2.0)
  fill(pen, colour)
}

// A pill may have faded, but its words are always solid.
fn write_on_pill(pen: Pen, text: Str, at: Point, height: Int, style: Lettering) {
  pill_opacity = pen.global_alpha
  if pill_opacity == 1.0 { return write(pen, text, at, height, style.colour) }
  pen.global_alpha = 1.0
  set_type(pen, height)
  pen.stroke_style = style.edge_colour
  pen.line_width = 2.0 * style.edge
  pen.stroke_text(text, at.x, at.y + 1.0)
  write(pen, text, at, height, style.colour)
  pen.global_alpha = pill_opacity
}
