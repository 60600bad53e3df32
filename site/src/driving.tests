import test_tabs { css, wait }
import ./helpers/panel { forecast_shown, has_the_bead }
import ./helpers/player { hurry_to_bell, open_game, started_game, store_plan }
import ./rules/helpers { six_pins }
import ./rules/point { Point }

with test_tabs

test "the apprentice doesn't give up a plan that only loses the vote" {
  set_time_limit(120s)
  tab = open_game()
  store_plan(tab, six_pins[..5])
  expect forecast_shown(tab) == ["Forecast: No upset this year"]
  tab.click("Hand it to the apprentice")
  always(() => tab.texts(css(".advice")) == [has_the_bead], () => wait(20s))
  tab.press("left")
  expect tab.texts(css(".advice"))
    == ["That's every pane. Leave the bead on the frame, and wait or hurry to the bell."]
}

test "on a losing plan, the advice names a pane that will crack, and then a pane too many" {
  set_time_limit(120s)
  tab = open_game()
  store_plan(tab, [
    Point(0, -100), Point(0, 0), Point(0, 100), Point(-100, 0), Point(0, 0), Point(100, 0),
  ])
  tab.click("Hand it to the apprentice")
  wait(9s)
  expect tab.texts(css(".advice")) == [has_the_bead]
  wait(3s)
  expect tab.texts(css(".advice")) == ["As things stand, pane A will crack. Start again?"]
  wait(3s)
  expect tab.texts(css(".advice")) == ["As things stand, that's too many panes. Start again?"]
  hurry_to_bell(tab)
  expect tab.texts(css("#reason")) == ["The town asked for 3 panes, and got 4."]
}

test "the countdown is urgent for the last five seconds" {
  set_time_limit(120s)
  tab = started_game()
  wait(29600ms)
  expect tab.texts(css(".countdown:not(.urgent)")) == ["6 seconds to the bell"]
  for left in ["5 seconds", "4 seconds", "3 seconds", "2 seconds", "1 second"] {
    wait(1s)
    expect tab.texts(css(".countdown.urgent")) == ["{left} to the bell"]
  }
}
