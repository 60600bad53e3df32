import test_tabs { css, wait }
import ./helpers/canvas { colour_at, pixel_of, seen_at }
import ./helpers/panel { seconds_shown }
import ./helpers/player { click_at, cut, open_game, point_to, started_game }
import ./rules/glazier { Glazier }
import ./rules/play { Play }
import ./rules/point { polar }
import ./rules/rounds

with test_tabs

test "the uncut window glows with the town's majority, and the clock waits for the player" {
  set_time_limit(120s)
  tab = open_game()
  wait(2s)
  expect seen_at(tab, Point(25, 62)) == :ruby
  tab.click("Pour the lead")
  expect seconds_shown(tab) == 35
}

test "a click sends the bead across, and each half takes the colour of its own majority" {
  set_time_limit(120s)
  tab = started_game()
  click_at(tab, Point(0, -50))
  wait(7s)
  expect seen_at(tab, Point(0, 20)) == :grey
  expect seen_at(tab, Point(-60, 55)) == :ruby and seen_at(tab, Point(20, 78)) == :amber

  // The band brings eight ruby voters over the line.
  tab.press("b")
  wait(2500ms)
  expect seen_at(tab, Point(20, 78)) == :ruby
}

test "a drag from the frame leads the bead round to it, and then across" {
  set_time_limit(120s)
  tab = started_game()
  point_to(tab, Point(-108, 0))
  tab.pointer_down()
  wait(3s)
  point_to(tab, Point(0, 40))
  tab.pointer_up()
  wait(6s)
  expect seen_at(tab, Point(0, 40)) == :grey and seen_at(tab, Point(0, -80)) == :ruby
}

test "a finger steers, and the bead goes straight on if the touch is interrupted" {
  set_time_limit(120s)
  tab = started_game()
  pixel = pixel_of(tab, Point(0, -60))
  tab.finger_down(css("canvas"), pixel.x, pixel.y)
  wait(400ms)
  tab.cancel_touch()
  wait(7s)
  expect seen_at(tab, Point(0, 20)) == :grey
}

test "Up leaves the frame, and Left turns the bead only while it's held" {
  set_time_limit(120s)
  tab = started_game()
  tab.press("up")
  wait(3s)
  tab.key_down("left")
  wait(600ms)
  tab.key_up("left")
  wait(4s)
  expect seen_at(tab, Point(15, -80)) == :amber and seen_at(tab, Point(20, 78)) == :ruby
}

test "pausing or leaving the tab stops the clock, and clicks meanwhile don't steer" {
  set_time_limit(120s)
  tab = started_game()
  wait(2500ms)
  if each(true, false) {
    tab.press("p")
  } else {
    tab.hide()
    tab.show()
  }

  click_at(tab, Point(10, 30))
  wait(5s)
  expect seconds_shown(tab) == 33
  tab.press("p")
  wait(6s)
  expect seconds_shown(tab) == 27 and seen_at(tab, Point(10, 30)) == :ruby
}

test "steering ends a hurry" {
  set_time_limit(120s)
  tab = started_game()
  tab.press("b")
  wait(1s)
  tab.press("left")
  before = seconds_shown(tab)
  wait(2s)
  expect before < 30 and seconds_shown(tab) == before - 2
}

test "starting again clears the glass" {
  set_time_limit(120s)
  tab = started_game()
  tab.press("up")
  wait(7s)
  tab.press("r")
  wait(400ms)
  expect seen_at(tab, Point(0, 80)) == :ruby and seen_at(tab, Point(20, 78)) == :ruby
  tab.click("Pour the lead")
  expect seconds_shown(tab) == 35
}

test "a pane where nobody leads is blue" {
  set_time_limit(120s)
  tab = started_game()
  cut(tab, [Point(105, 0), Point(30, 30), Point(20, 103)])
  wait(1s)
  expect seen_at(tab, Point(82, 16)) == :blue
}

// The two points that are this far to each side of the line's point `i`.
fn beside(line: [Point], i: Int, offset: F64) -> List<Point> {
  forward = (line[i + 1] - line[i - 1]).direction()
  [offset, -offset].map(it => line[i] + Point(-forward.y, forward.x) * it)
}

test "each line is drawn over its lead, and the glass beside it has its own pane's colour" {
  set_time_limit(240s)
  tab = open_game()
  tab.click("Watch the glazier")
  wait(16s)
  tab.resize(1600, 1200)
  wait(400ms)

  var model = Play(rounds.all[0].town, :upset), glazier = Glazier(rounds.all[0].route)
  for _ in 0..984 { model.advance(glazier.steer(model.bead)) }
  expect model.lines.size == 2 and model.bead.is_on_frame()
  for line in model.lines {
    var tried = 0
    for i in 20..line.size - 20 by 20 {
      // People stand on top of the lead.
      if model.crowd().any(chip => chip.at.distance_to(line[i]) < 9.0) { continue }
      tried += 1
      for spot in beside(line, i, 1.2) { expect seen_at(tab, spot) == :grey }
      for spot in beside(line, i, 1.9) {
        leader = model.tallies()[model.glass.panes.at(spot)].leader()
        expect leader?.name == some(seen_at(tab, spot).name)
      }
    }

    expect tried >= 8
  }

  // The rim hides the frame's cells.
  for step in 0..6 { expect colour_at(tab, polar(F64(step), 98.4)).r < 30 }
}
