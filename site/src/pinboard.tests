import test_tabs { BrowserTab, css, wait }
import ./helpers/canvas { is_green, pin_count, pixel_of, seen_at, shows_pin }
import ./helpers/panel { forecast_shown, invitation, rows, standings }
import ./helpers/player { click_at, hurry_to_bell, open_game, pin_out, point_to }
import ./rules/helpers { six_pins, twelve_pins }
import ./rules/rounds

with test_tabs

test "each click adds a pin, and the forecast follows, but earns nothing" {
  set_time_limit(120s)
  tab = open_game()
  expect forecast_shown(tab) == [invitation] and tab.is_disabled("Undo")
  pin_out(tab, six_pins[..3])
  expect forecast_shown(tab) == ["Forecast: Too few panes"]
  pin_out(tab, six_pins[3..5])
  expect forecast_shown(tab) == ["Forecast: No upset this year"]
  expect seen_at(tab, Point(-75, 35)) == :ruby
  pin_out(tab, six_pins[5..])
  expect forecast_shown(tab) == ["Forecast: Amber steals it!"]
  expect seen_at(tab, Point(-75, 35)) == :amber and six_pins.all(pin => shows_pin(tab, pin))

  // The line is the bead's own, which rounds the corners.
  for line in foresee(rounds.all[0], six_pins).play.lines {
    for i in [30, 120, 175, line.size - 30] { expect is_green(tab, line[i]) }
  }

  expect tab.stored(:local, "progress") is none
}

test "a pin stops the rehearsal at the bell, until it's run again or there's a new try" {
  set_time_limit(120s)
  tab = open_game()
  pin_out(tab, six_pins[..1])
  wait(5s)
  expect tab.value("Time of day") == "100"
  if each(true, false) { tab.click("Run the rehearsal") } else { tab.press("r") }
  wait(5s)
  expect tab.value("Time of day") is not "0" | "100"
}

test "the first pin that's missed is named, and a 41st is refused" {
  set_time_limit(300s)
  tab = open_game()
  pin_out(tab, twelve_pins)
  expect forecast_shown(tab) == ["Forecast: Too few panes", "The bell rings before pin 10."]
  pin_out(tab, List.filled(28, twelve_pins[11]))
  expect pin_count(tab) == 40 and forecast_shown(tab).size == 2
  pin_out(tab, [Point(0, 80)])
  expect pin_count(tab) == 40 and forecast_shown(tab)[2] == "A plan has at most 40 pins."
  tab.click("Undo")
  expect pin_count(tab) == 39 and forecast_shown(tab).size == 2
}

test "Clear leaves uncut glass and no forecast, and Z takes it back, even after another try" {
  set_time_limit(120s)
  tab = open_game()
  pin_out(tab, six_pins)
  tab.click("Clear")
  wait(200ms)
  expect pin_count(tab) == 0 and forecast_shown(tab) == [invitation]
  expect seen_at(tab, Point(-75, 35)) == :ruby and not shows_pin(tab, six_pins[1])
  if each(true, false) {
    tab.click("Pour the lead")
    tab.press("r")
  }

  tab.press("z")
  expect pin_count(tab) == 6 and forecast_shown(tab) == ["Forecast: Amber steals it!"]
}

fn start_drag(tab: BrowserTab, from: Point, to: Point) {
  point_to(tab, from)
  tab.pointer_down()
  point_to(tab, to)
  wait(200ms)
}

test "a dragged pin takes its line along, and Undo goes back through a Clear, a move and an add" {
  set_time_limit(120s)
  tab = open_game()
  pin_out(tab, six_pins)
  tab.type("Time of day", "0")
  start_drag(tab, six_pins[4], Point(-85, 0))

  // Nothing is left of the old forecast.
  expect forecast_shown(tab) == ["Put the pin down for a forecast."]
  expect tab.count(css(".checklist :is(.met, small)")) == 0
    and seen_at(tab, Point(30, -80)) == :ruby
  expect shows_pin(tab, Point(-85, 0)) and not shows_pin(tab, six_pins[4])
  moved = six_pins[..4] + [Point(-85, 0), six_pins[5]]
  expect is_green(tab, foresee(rounds.all[0], moved).play.lines[1][60])

  tab.pointer_up()
  expect pin_count(tab) == 6 and forecast_shown(tab) == ["Forecast: The glass cracked"]
  expect tab.value("Time of day") == "100"
  tab.click("Clear")
  for (count, headline) in [
    (6, "The glass cracked"), (6, "Amber steals it!"), (5, "No upset this year"),
  ] {
    tab.click("Undo")
    expect pin_count(tab) == count and forecast_shown(tab) == ["Forecast: {headline}"]
  }
}

test "a drag from bare glass adds a pin where it ends" {
  set_time_limit(120s)
  tab = open_game()
  start_drag(tab, Point(-40, 40), Point(0, 0))
  expect forecast_shown(tab) == ["Put the pin down for a forecast."]
  tab.pointer_up()
  wait(200ms)
  expect pin_count(tab) == 1 and shows_pin(tab, Point(0, 0))
  expect forecast_shown(tab) == ["Forecast: Too few panes"]
  tab.press("z")
  expect pin_count(tab) == 0
}

test "a shaky tap on a pin adds another, and a second finger or an interrupted drag does nothing" {
  set_time_limit(120s)
  tab = open_game()
  pin_out(tab, [Point(0, 0)])
  (middle, aside) = (pixel_of(tab, Point(0, 0)), pixel_of(tab, Point(-40, 40)))
  tab.finger_down(css("canvas"), middle.x, middle.y)
  tab.finger_move(css("canvas"), middle.x + 5.0, middle.y)
  tab.finger_up()
  expect pin_count(tab) == 2

  is_interrupted = each(true, false)
  tab.finger_down(css("canvas"), middle.x + 18.0, middle.y)
  tab.finger_move(css("canvas"), aside.x, aside.y)
  tab.finger_down(css("canvas"), 50, 50, finger: 2)
  tab.finger_up(finger: 2)
  if is_interrupted { tab.cancel_touch() } else { tab.finger_up() }
  wait(200ms)
  expect pin_count(tab) == 2 and forecast_shown(tab) == ["Forecast: Too few panes"]
  expect shows_pin(tab, Point(-40, 40)) == not is_interrupted
}

test "a drag comes to nothing if its pin is undone, or the lead is poured" {
  set_time_limit(120s)
  tab = open_game()
  pin_out(tab, [Point(0, 0), Point(40, 40)])
  start_drag(tab, Point(40, 40), Point(-40, 40))
  is_undone = each(true, false)
  if is_undone { tab.press("z") } else { tab.press_in("Pour the lead", "enter") }
  tab.pointer_up()
  tab.press("r")
  wait(200ms)
  expect pin_count(tab) == (if is_undone { 1 } else { 2 }) and not shows_pin(tab, Point(-40, 40))
}

test "once the lead is poured, the plan is a guide that cuts nothing and can't be changed" {
  set_time_limit(120s)
  tab = open_game()
  pin_out(tab, six_pins)
  on_the_line = foresee(rounds.all[0], six_pins).play.lines[0][60]
  tab.click("Pour the lead")
  tab.press("z")
  click_at(tab, Point(0, 110))
  tab.press("p")
  start_drag(tab, six_pins[4], Point(-85, 0))
  tab.pointer_up()
  tab.press("p")
  wait(200ms)
  expect is_green(tab, on_the_line) and shows_pin(tab, six_pins[4])
  expect seen_at(tab, Point(30, -80)) == :ruby and standings(tab)[0] == "1 so far"

  hurry_to_bell(tab)
  expect rows(tab) == ["A 16 11 Ruby, too many"]
  expect not is_green(tab, on_the_line) and not shows_pin(tab, six_pins[4])
  click_at(tab, Point(0, 0))
  tab.click("Try again")
  expect pin_count(tab) == 6 and forecast_shown(tab) == ["Forecast: Amber steals it!"]
}

test "watching the glazier hides the plan, and leaves it as it was" {
  set_time_limit(120s)
  tab = open_game()
  pin_out(tab, [Point(0, 50)])
  tab.click("Watch the glazier")
  tab.press("z")
  wait(200ms)
  expect not is_green(tab, Point(0, 70)) and not shows_pin(tab, Point(0, 50))
  tab.click("Start again")
  wait(200ms)
  expect is_green(tab, Point(0, 70)) and shows_pin(tab, Point(0, 50))
}
