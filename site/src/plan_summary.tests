import test_tabs { css, wait }
import ./helpers/canvas { colour_at, forecast_hearts, has_two_ruby_digits, seen_at }
import ./helpers/panel { forecast_shown, standings }
import ./helpers/player { open_game, pin_out }
import ./rules/helpers { six_pins, twelve_pins }
import ./rules/point { Point }

with test_tabs

test "glow and counts follow the rehearsal, but the checklist and the forecast stay at the bell" {
  set_time_limit(120s)
  tab = open_game()
  pin_out(tab, six_pins)
  tab.resize(1280, 800)
  for time in ["100", "0"] {
    tab.type("Time of day", time)
    wait(600ms)

    // Ruby has 11 in pane A at the bell, and 8 at the start, when it leads in C.
    expect has_two_ruby_digits(tab, forecast_hearts(six_pins)[0]) == (time == "100")
    expect seen_at(tab, Point(-75, 35)) == (if time == "100" { :amber } else { :ruby })
    expect forecast_shown(tab) == ["Forecast: Amber steals it!"]
    expect tab.count(css(".checklist .met")) == 5
    expect standings(tab)[..3] == ["3 planned", "0 will crack", "ruby 1, amber 2"]
    expect tab.texts(css(".aims li"))
      == ["6 to 12 people in each pane met", "At most 37 feet of lead 35 used, met"]
  }
}

test "a forecast's warning is about the bell, at any time of day" {
  set_time_limit(120s)
  halves = [Point(0, 0)]
  tab = open_game()
  pin_out(tab, halves)
  tab.type("Time of day", "0")
  wait(200ms)

  // The left half has 19 people now, and the right has 8. At the bell they'll have 11 and 16.
  expect forecast_hearts(halves).map(heart => colour_at(tab, heart + Point(0, 10.4)).b > 200)
    == [false, true]
}

test "each aim is judged by itself, and goes when the pins do" {
  set_time_limit(120s)
  tab = open_game()
  pin_out(tab, six_pins[..3])
  expect standings(tab)
    == ["2 planned", "1 will crack", "ruby 1, amber 1", "not met", "17 used, met"]
  tab.click("Clear")
  expect standings(tab).is_empty() and tab.count(css(".aims")) == 0
  pin_out(tab, twelve_pins)
  expect standings(tab)
    == ["1 planned", "1 will crack", "ruby 1, amber 0", "not met", "126 used, not met"]
  expect tab.count(css(".checklist .met")) == 0
}
