import test_tabs { css, wait }
import ./player {
  forecast_shown, invitation, is_green, open_game, pin_count, pin_out, planned_game, seen_at,
  shows_pin,
}
import ./rules/helpers { six_pins, twelve_pins }
import ./rules/rounds

with test_tabs

test "each click adds a pin, and the forecast follows, but earns nothing" {
  set_time_limit(120s)
  tab = open_game()
  expect forecast_shown(tab) == [invitation] and tab.is_disabled("Undo")
  pin_out(tab, six_pins[..3])
  expect forecast_shown(tab) == ["Forecast: Too few panes"]
  pin_out(tab, six_pins[3..5])
  expect forecast_shown(tab) == ["Forecast: No upset this year"]
  expect seen_at(tab, Point(-75, 35)) == :ruby
  pin_out(tab, six_pins[5..])
  expect forecast_shown(tab) == ["Forecast: Amber steals it!"]
  expect seen_at(tab, Point(-75, 35)) == :amber and six_pins.all(pin => shows_pin(tab, pin))

  // The line is the bead's own, which rounds the corners.
  for line in foresee(rounds.all[0], six_pins).play.lines {
    for i in [30, 120, 175, line.size - 30] { expect is_green(tab, line[i]) }
  }

  expect tab.stored(:local, "progress") is none
}

test "a pin stops the rehearsal at the bell, until it's run again or there's a new try" {
  set_time_limit(120s)
  tab = planned_game(six_pins[..1])
  wait(5s)
  expect tab.value("Time of day") == "100"
  if each(true, false) { tab.click("Run the rehearsal") } else { tab.press("r") }
  wait(5s)
  expect tab.value("Time of day") is not "0" | "100"
}

test "the first pin that's missed is named, and a 41st is refused" {
  set_time_limit(120s)
  tab = planned_game(twelve_pins)
  expect forecast_shown(tab) == ["Forecast: Too few panes", "The bell rings before pin 10."]
  pin_out(tab, List.filled(28, twelve_pins[11]))
  expect pin_count(tab) == 40 and forecast_shown(tab).size == 2
  pin_out(tab, [Point(0, 80)])
  expect pin_count(tab) == 40 and forecast_shown(tab)[2] == "A plan has at most 40 pins."
  tab.click("Undo")
  expect pin_count(tab) == 39 and forecast_shown(tab).size == 2
}

test "Clear leaves uncut glass and no forecast, and Z takes it back, even after another try" {
  set_time_limit(120s)
  tab = planned_game(six_pins)
  tab.click("Clear")
  wait(200ms)
  expect pin_count(tab) == 0 and forecast_shown(tab) == [invitation]
  expect seen_at(tab, Point(-75, 35)) == :ruby and not shows_pin(tab, six_pins[1])
  if each(true, false) {
    tab.click("Pour the lead")
    tab.press("r")
  }

  tab.press("z")
  expect pin_count(tab) == 6 and forecast_shown(tab) == ["Forecast: Amber steals it!"]
}
