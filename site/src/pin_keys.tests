import test_tabs { BrowserTab, css, wait }
import ./helpers/canvas { colour_at, pin_count, shows_pin }
import ./helpers/panel { forecast_shown, rows }
import ./helpers/player { click_at, open_game, pick_round, pin_out }

with test_tabs

fn press_each(tab: BrowserTab, keys: [(Str, Int)]) {
  for (key, times) in keys {
    for _ in 0..times { tab.press(key) }
  }
}

test "keys alone pin out a plan that's forecast to win, and have the apprentice win it" {
  set_time_limit(240s)
  tab = open_game()
  tab.press("k")
  press_each(tab, [("right", 2), ("up", 2), ("enter", 1), ("right", 18), ("space", 1)])
  press_each(tab, [("left", 32), ("up", 14), ("enter", 1)])
  press_each(tab, [("right", 9), ("down", 16), ("enter", 1)])
  press_each(tab, [("left", 3), ("down", 5), ("enter", 1)])
  expect pin_count(tab) == 5 and forecast_shown(tab) == ["Forecast: Amber steals it!"]
  press_each(tab, [("a", 1), ("b", 1)])
  wait(5s)
  expect tab.texts(css("h2")) == ["Amber steals it!"]
  tab.press("r")
  expect tab.is_focused("Pour the lead") and not tab.is_visible(css(".key-hint"))
}

test "the example in README.md wins the first round" {
  set_time_limit(120s)
  tab = open_game()
  if each(false, true) {
    pick_round(tab, "Little Pewter", :upset)
    pin_out(tab, [Point(-40, 40)])
    tab.click("Clear")
  }

  tab.press("k")
  press_each(tab, [("right", 5), ("enter", 1)])
  press_each(tab, [("right", 15), ("enter", 1)])
  press_each(tab, [("left", 6), ("down", 2), ("enter", 1)])
  expect forecast_shown(tab) == ["Forecast: Amber steals it!"]
  tab.press("a")
  wait(35400ms)
  expect tab.texts(css("h2")) == ["Amber steals it!"] and tab.count(css(".awards .met")) == 1
  expect rows(tab) == ["A 3 5 Amber", "B 2 6 Amber", "C 11 0 Ruby"]
}

test "keys lift any pin and carry it, as one move" {
  set_time_limit(120s)
  pins = [Point(0, 0), Point(30, 30), Point(-30, 40)]
  tab = open_game()
  pin_out(tab, pins)
  press_each(tab, [("k", 1), ("shift+n", 1), ("n", 2), ("right", 3), ("shift+down", 4)])
  expect forecast_shown(tab) == ["Put the pin down for a forecast."]
  expect tab.is_visible(css(".key-hint"))
  tab.press("enter")
  wait(200ms)
  expect pin_count(tab) == 3 and pins.map(pin => shows_pin(tab, pin)) == [true, false, true]
  expect shows_pin(tab, Point(45, 34)) and colour_at(tab, Point(51.3, 34)).b > 200
  tab.press("z")
  wait(200ms)
  expect pin_count(tab) == 3 and shows_pin(tab, pins[1])
}

test "Escape, Tab or a click puts a lifted pin back" {
  set_time_limit(120s)
  tab = open_game()
  pin_out(tab, [Point(0, 0)])
  for way in ["escape", "tab", "click"] {
    press_each(tab, [("k", 1), ("n", 1), ("right", 3)])
    if way == "click" { click_at(tab, Point(0, 60)) } else { tab.press(way) }
    wait(200ms)
    expect shows_pin(tab, Point(0, 0)) and forecast_shown(tab) == ["Forecast: Too few panes"]
    expect tab.is_visible(css(".key-hint")) == (way == "escape")
  }

  expect pin_count(tab) == 2
}

test "the cursor stops at the frame, and a pin there covers the bead until the lead is poured" {
  set_time_limit(120s)
  top = Point(0, -100)
  tab = open_game()
  press_each(tab, [("k", 1), ("up", 25), ("enter", 1), ("down", 4), ("enter", 1)])
  wait(200ms)
  expect tab.stored(:local, "plans")
    == `{"plans":{"Little Pewter: upset":{"pins":[[0,-100],[0,-80]]}}}`
  expect shows_pin(tab, top) and shows_pin(tab, Point(0, -80)) and colour_at(tab, top).r < 200

  // Only the bead is pure white.
  tab.click("Pour the lead")
  tab.press("p")
  wait(200ms)
  colour = colour_at(tab, top)
  expect (colour.r, colour.g, colour.b) == (255, 255, 255) and not shows_pin(tab, top)
}
