// What the page tests use to look at the canvas.
import test_tabs { BrowserTab, TestColor, css }
import ../paint/roomiest { roomiest_points }
import ../rules/forecast { foresee }
import ../rules/helpers { pinned }
import ../rules/play { Play }
import ../rules/point { Point }
import ../rules/rounds

// Where a point of the window is on the canvas. The window's radius of 100 takes up two fifths of
// the shorter side.
pub fn pixel_of(tab: BrowserTab, point: Point) -> Point {
  box = tab.bounding_box(css("canvas"))
  Point(box.width, box.height) / 2.0 + point * (min(box.width, box.height) * 0.004)
}

pub fn colour_at(tab: BrowserTab, point: Point) -> TestColor {
  pixel = pixel_of(tab, point)
  tab.color_at(css("canvas"), pixel.x, pixel.y)
}

pub type Seen = ruby | amber | blue | grey

fn name_of(colour: TestColor) -> Seen {
  if colour.r > colour.b + 30 {
    return if colour.g > colour.b + 15 { :amber } else { :ruby }
  }

  if colour.b > colour.r + 35 { :blue } else { :grey }
}

pub fn seen_at(tab: BrowserTab, point: Point) -> Seen { name_of(colour_at(tab, point)) }

// Only the plan is this green.
pub fn is_green(tab: BrowserTab, point: Point) -> Bool {
  colour = colour_at(tab, point)
  colour.g > colour.r + 50 and colour.g > colour.b + 20
}

// This looks just above the pin's number.
pub fn shows_pin(tab: BrowserTab, point: Point) -> Bool { is_green(tab, point - Point(0, 2.9)) }

pub fn pin_count(tab: BrowserTab) -> Int {
  (_, some(pins)) = tab.name_of(css("canvas")).cut_text(", with ") else return 0
  pins.cut(' ').0.to_int() else panic("the pins aren't counted")
}

// Where each pane's label should stand, for this glass and these pins. It's the tests' own model,
// so it stays apart from the picture's code.
pub fn hearts_of(play: Play, pins: [Point]) -> List<Point> {
  roomiest_points(play.glass.panes, play.town.crowd_at(1.0).map(chip => chip.at) + pins)
}

// The same, in the forecast of a plan. Rounds are numbered from 0.
pub fn forecast_hearts(points: [Point], round_number: Int = 0) -> List<Point> {
  pins = pinned(points).pins
  hearts_of(foresee(rounds.all[round_number], pins).play, pins)
}

// Only a ruby count of two digits has ink this far to the right in its label.
pub fn has_two_ruby_digits(tab: BrowserTab, heart: Point) -> Bool {
  [-0.9, -0.3, 0.3, 0.6, 0.9].any(y => colour_at(tab, heart + Point(0.9, y)).b > 150)
}
