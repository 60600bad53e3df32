// What the page tests use to act as a player.
import test_tabs { BrowserTab, becomes_true, css, open_blank_tab, open_tab, wait }
import ../rules/commission { Goal }
import ../rules/helpers { pinned }
import ../rules/point { Point }
import ./canvas { pixel_of }

pub fn open_game() -> BrowserTab {
  tab = open_tab("/")

  // A small window and few frames keep the tests quick.
  tab.resize(920, 520)
  tab.set_frame_rate(5)
  tab
}

// With a touch screen, the buttons and their words are larger.
pub fn open_phone() -> BrowserTab {
  tab = open_blank_tab()
  tab.add_touch_screen()
  tab.visit("/")
  tab.set_frame_rate(4)
  tab
}

pub fn started_game() -> BrowserTab {
  tab = open_game()
  tab.click("Pour the lead")
  tab
}

// Picks a round from "Towns", where it has to be showing this many stars.
pub fn pick_round(tab: BrowserTab, town: Str, goal: Goal, stars: Str = "0 stars") {
  title = if goal == :upset { "Make the minority win" } else { "Make it fair" }
  tab.click("Towns")
  tab.click("{town}: {title}, {stars}")
}

pub fn point_to(tab: BrowserTab, point: Point) {
  pixel = pixel_of(tab, point)
  tab.point_at(css("canvas"), pixel.x, pixel.y)
}

pub fn click_at(tab: BrowserTab, point: Point) {
  point_to(tab, point)
  tab.pointer_down()
  tab.pointer_up()
}

// A click may scroll the panel to its button, so a test of what's in view hurries by the key.
pub fn hurry_to_bell(tab: BrowserTab, by_key: Bool = false) {
  if by_key { tab.press("b") } else { tab.click("Hurry") }
  expect becomes_true(12s, () => tab.count(css(".returns")) == 1)
}

// Holds the bead at the first corner, and then clicks each of the others in turn.
pub fn cut(tab: BrowserTab, corners: [Point]) {
  point_to(tab, corners[0])
  tab.pointer_down()
  wait(4200ms)
  tab.pointer_up()
  for i in 1..corners.size {
    click_at(tab, corners[i])
    wait(28ms * corners[i - 1].distance_to(corners[i]).to_int_clamped())
  }
}

// Gives each of the two big fountains a pane, which leaves the band in the third.
pub fn win_first_round(tab: BrowserTab) {
  cut(tab, [Point(8, -105), Point(17, -19), Point(105, 2)])
  cut(tab, [Point(-66, 82), Point(-16, 1), Point(-67, -81)])
  hurry_to_bell(tab)
}

// Makes a plan as a player would, so each pin can be undone, and the rehearsal stops at the bell.
// A click is only good to a pixel, which is enough to move a label.
pub fn pin_out(tab: BrowserTab, points: [Point]) {
  for point in points { click_at(tab, point) }
  wait(200ms)
}

// Makes a plan as if it had been saved, so its pins are exact, and there are no changes to undo.
pub fn store_plan(tab: BrowserTab, points: [Point], round: Str = "Little Pewter: upset") {
  saved = pinned(points).pins.map(pin => "[{pin.x},{pin.y}]").join(",")
  tab.store(:local, "plans", `{"plans":{"` + round + `":{"pins":[` + saved + "]}}}")
  wait(200ms)
}
