// What the page tests use to act as a player, and to look at the canvas.
import test_tabs { BrowserTab, TestColor, css, open_tab, role }
import ./rules/point { Point }

pub fn open_game() -> BrowserTab {
  tab = open_tab("/")

  // A small window and few frames keep the tests quick.
  tab.resize(920, 520)
  tab.set_frame_rate(5)
  tab
}

pub fn started_game() -> BrowserTab {
  tab = open_game()
  tab.click("Pour the lead")
  tab
}

// Where a point of the window is on the canvas. The window's radius of 100 takes up two fifths of
// the shorter side.
pub fn pixel_of(tab: BrowserTab, point: Point) -> Point {
  box = tab.bounding_box(css("canvas"))
  Point(box.width, box.height) / 2.0 + point * (min(box.width, box.height) * 0.004)
}

pub fn point_to(tab: BrowserTab, point: Point) {
  pixel = pixel_of(tab, point)
  tab.point_at(css("canvas"), pixel.x, pixel.y)
}

pub fn click_at(tab: BrowserTab, point: Point) {
  point_to(tab, point)
  tab.pointer_down()
  tab.pointer_up()
}

pub fn colour_at(tab: BrowserTab, point: Point) -> TestColor {
  pixel = pixel_of(tab, point)
  tab.color_at(css("canvas"), pixel.x, pixel.y)
}

pub type Seen = ruby | amber | blue | grey

pub fn name_of(colour: TestColor) -> Seen {
  if colour.r > colour.b + 30 {
    return if colour.g > colour.b + 15 { :amber } else { :ruby }
  }

  if colour.b > colour.r + 35 { :blue } else { :grey }
}

pub fn seen_at(tab: BrowserTab, point: Point) -> Seen { name_of(colour_at(tab, point)) }

pub fn seconds_shown(tab: BrowserTab) -> Int {
  tab.texts(role(:timer))[0].to_int() else panic("the timer isn't a number")
}
