import test_tabs { css, wait }
import ./paint/roomiest { roomiest_points }
import ./rules/play { halved }
import ./player {
  click_at, colour_at, cut, open_game, pixel_of, point_to, seconds_shown, seen_at, started_game,
}

with test_tabs

test "the uncut window glows with the town's majority, and the clock waits for the player" {
  set_time_limit(120s)
  tab = open_game()
  wait(2s)
  expect seen_at(tab, Point(25, 62)) == :ruby
  tab.click("Pour the lead")
  expect seconds_shown(tab) == 35
}

test "a click sends the bead across, and each half takes the colour of its own majority" {
  set_time_limit(120s)
  tab = started_game()
  click_at(tab, Point(0, -50))
  wait(7s)
  expect seen_at(tab, Point(0, 20)) == :grey
  expect seen_at(tab, Point(-60, 55)) == :ruby and seen_at(tab, Point(20, 78)) == :amber

  // The band brings eight ruby voters over the line.
  tab.press("b")
  wait(2500ms)
  expect seen_at(tab, Point(20, 78)) == :ruby
}

test "a drag from the frame leads the bead round to it, and then across" {
  set_time_limit(120s)
  tab = started_game()
  point_to(tab, Point(-108, 0))
  tab.pointer_down()
  wait(3s)
  point_to(tab, Point(0, 40))
  tab.pointer_up()
  wait(6s)
  expect seen_at(tab, Point(0, 40)) == :grey and seen_at(tab, Point(0, -80)) == :ruby
}

test "a finger steers, and the bead goes straight on if the touch is interrupted" {
  set_time_limit(120s)
  tab = started_game()
  pixel = pixel_of(tab, Point(0, -60))
  tab.finger_down(css("canvas"), pixel.x, pixel.y)
  wait(400ms)
  tab.cancel_touch()
  wait(7s)
  expect seen_at(tab, Point(0, 20)) == :grey
}

test "Up leaves the frame, and Left turns the bead only while it's held" {
  set_time_limit(120s)
  tab = started_game()
  tab.press("up")
  wait(3s)
  tab.key_down("left")
  wait(600ms)
  tab.key_up("left")
  wait(4s)
  expect seen_at(tab, Point(15, -80)) == :amber and seen_at(tab, Point(20, 78)) == :ruby
}

test "pausing or leaving the tab stops the clock, and clicks meanwhile don't steer" {
  set_time_limit(120s)
  tab = started_game()
  wait(2500ms)
  if each(true, false) {
    tab.press("p")
  } else {
    tab.hide()
    tab.show()
  }

  click_at(tab, Point(10, 30))
  wait(5s)
  expect seconds_shown(tab) == 33
  tab.press("p")
  wait(6s)
  expect seconds_shown(tab) == 27 and seen_at(tab, Point(10, 30)) == :ruby
}

test "steering ends a hurry" {
  set_time_limit(120s)
  tab = started_game()
  tab.press("b")
  wait(1s)
  tab.press("left")
  before = seconds_shown(tab)
  wait(2s)
  expect before < 30 and seconds_shown(tab) == before - 2
}

test "starting again clears the glass" {
  set_time_limit(120s)
  tab = started_game()
  tab.press("up")
  wait(7s)
  tab.press("r")
  wait(400ms)
  expect seen_at(tab, Point(0, 80)) == :ruby and seen_at(tab, Point(20, 78)) == :ruby
  tab.click("Pour the lead")
  expect seconds_shown(tab) == 35
}

test "only the pane that will be too full at the bell has a warning under its label" {
  set_time_limit(120s)
  tab = started_game()
  tab.press("up")
  wait(7s)

  // The left half has 19 people now, and the right has 8. At the bell they'll have 11 and 16.
  model = halved()
  hearts = roomiest_points(model.glass.panes, model.town.crowd_at(1.0).map(chip => chip.at))
  expect hearts.map(heart => colour_at(tab, heart + Point(0, 10.4)).b > 200) == [false, true]
}

test "a pane where nobody leads is blue" {
  set_time_limit(120s)
  tab = started_game()
  cut(tab, [Point(105, 0), Point(30, 30), Point(20, 103)])
  wait(1s)
  expect seen_at(tab, Point(82, 16)) == :blue
}
