import test_tabs { BrowserTab, wait }
import ./helpers/canvas { Seen, seen_at }
import ./helpers/player { hurry_to_bell, started_game, win_first_round }
import ./rules/point { Point }

with test_tabs

const left_banner = Point(-168, 20)
const right_banner = Point(168, 20)

// The wide view is 700 units across, and its centre is 128 below the window's.
fn seen_from_afar(tab: BrowserTab, point: Point) -> Seen {
  seen_at(tab, (point - Point(0, 128)) * (250.0 / 700.0))
}

test "sunlight throws each pane's colour on the square, under the winner's banners" {
  set_time_limit(120s)
  tab = started_game()
  win_first_round(tab)
  wait(5s)
  expect seen_from_afar(tab, left_banner) == :amber and seen_from_afar(tab, right_banner) == :amber

  // The left of the window is amber, and the bottom is ruby, which lands nearest to the hall.
  expect seen_from_afar(tab, Point(-170, 338)) == :amber
  expect seen_from_afar(tab, Point(20, 262)) == :ruby

  tab.click("The window")
  wait(1200ms)
  expect seen_at(tab, Point(-70, 40)) == :amber and seen_at(tab, Point(20, 78)) == :ruby
}

test "the banners are ruby when ruby wins, and starting again cuts straight back to the window" {
  set_time_limit(120s)
  tab = started_game()
  hurry_to_bell(tab)
  wait(5s)
  expect seen_from_afar(tab, left_banner) == :ruby
  tab.press("r")
  wait(200ms)
  expect seen_at(tab, Point(80, 0)) == :ruby and seen_at(tab, Point(0, 20)) == :ruby
}
