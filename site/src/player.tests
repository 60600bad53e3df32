// What the page tests use to act as a player, and to look at the canvas.
import test_tabs { BrowserTab, TestColor, becomes_true, css, open_tab, role, wait }
import ./rules/point { Point }

pub fn open_game() -> BrowserTab {
  tab = open_tab("/")

  // A small window and few frames keep the tests quick.
  tab.resize(920, 520)
  tab.set_frame_rate(5)
  tab
}

pub fn started_game() -> BrowserTab {
  tab = open_game()
  tab.click("Pour the lead")
  tab
}

// Where a point of the window is on the canvas. The window's radius of 100 takes up two fifths of
// the shorter side.
pub fn pixel_of(tab: BrowserTab, point: Point) -> Point {
  box = tab.bounding_box(css("canvas"))
  Point(box.width, box.height) / 2.0 + point * (min(box.width, box.height) * 0.004)
}

pub fn point_to(tab: BrowserTab, point: Point) {
  pixel = pixel_of(tab, point)
  tab.point_at(css("canvas"), pixel.x, pixel.y)
}

pub fn click_at(tab: BrowserTab, point: Point) {
  point_to(tab, point)
  tab.pointer_down()
  tab.pointer_up()
}

pub fn colour_at(tab: BrowserTab, point: Point) -> TestColor {
  pixel = pixel_of(tab, point)
  tab.color_at(css("canvas"), pixel.x, pixel.y)
}

pub type Seen = ruby | amber | blue | grey

pub fn name_of(colour: TestColor) -> Seen {
  if colour.r > colour.b + 30 {
    return if colour.g > colour.b + 15 { :amber } else { :ruby }
  }

  if colour.b > colour.r + 35 { :blue } else { :grey }
}

pub fn seen_at(tab: BrowserTab, point: Point) -> Seen { name_of(colour_at(tab, point)) }

pub fn seconds_shown(tab: BrowserTab) -> Int {
  tab.texts(role(:timer))[0].to_int() else panic("the timer isn't a number")
}

pub fn hurry_to_bell(tab: BrowserTab) {
  tab.click("Hurry")
  expect becomes_true(12s, () => tab.count(css(".returns")) == 1)
}

// Holds the bead at the first corner, and then clicks each of the others in turn.
pub fn cut(tab: BrowserTab, corners: [Point]) {
  point_to(tab, corners[0])
  tab.pointer_down()
  wait(4200ms)
  tab.pointer_up()
  for i in 1..corners.size {
    click_at(tab, corners[i])
    wait(28ms * corners[i - 1].distance_to(corners[i]).to_int_clamped())
  }
}

// Gives each of the two big fountains a pane, which leaves the band in the third.
pub fn win_first_round(tab: BrowserTab) {
  cut(tab, [Point(8, -105), Point(17, -19), Point(105, 2)])
  cut(tab, [Point(-66, 82), Point(-16, 1), Point(-67, -81)])
  hurry_to_bell(tab)
}

pub fn pin_out(tab: BrowserTab, points: [Point]) {
  for point in points { click_at(tab, point) }
  wait(200ms)
}

pub fn planned_game(points: [Point]) -> BrowserTab {
  tab = open_game()
  pin_out(tab, points)
  tab
}

// A click is only good to a pixel, which is enough to move a label, and these pins are exact.
pub fn store_plan(tab: BrowserTab, round: Str, pins: [Point]) {
  saved = pins.map(pin => "[{pin.x},{pin.y}]").join(",")
  tab.store(:local, "plans", `{"plans":{"` + round + `":{"pins":[` + saved + "]}}}")
  wait(200ms)
}

pub fn forecast_shown(tab: BrowserTab) -> List<Text> { tab.texts(css(".forecast p")) }

pub const invitation = "Click or tap the window to place a pin. Or press K."

// Only the plan is this green.
pub fn is_green(tab: BrowserTab, point: Point) -> Bool {
  colour = colour_at(tab, point)
  colour.g > colour.r + 50 and colour.g > colour.b + 20
}

// This looks just above the pin's number.
pub fn shows_pin(tab: BrowserTab, point: Point) -> Bool { is_green(tab, point - Point(0, 2.9)) }

pub fn pin_count(tab: BrowserTab) -> Int {
  (_, some(pins)) = tab.name_of(css("canvas")).cut_text(", with ") else return 0
  pins.cut(' ').0.to_int() else panic("the pins aren't counted")
}
