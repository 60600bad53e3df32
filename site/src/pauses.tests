// What a pause does to the steering.
import test_tabs { BrowserTab, css, wait }
import ./player { click_at, hurry_to_bell, point_to, seen_at, started_game }
import ./rules/helpers { fountain_cut, six_pins }
import ./rules/point { Point }

with test_tabs

type Pause = key | help

fn pause(tab: BrowserTab, how: Pause) {
  tab.press(match how {
    :key => "p"
    :help => "?"
  })
}

fn carry_on(tab: BrowserTab, how: Pause) {
  if how == :help { tab.press("escape") }
  expect tab.is_visible("Paused")
  tab.press("p")
}

test "a click's aim stands through a pause, so the six clicks still win" {
  set_time_limit(240s)
  how = each(Pause.key, Pause.help)
  tab = started_game()

  // These are how long the bead takes to get to each point.
  for i, time in [2s, 2200ms, 2400ms, 1s, 2400ms, 2600ms] {
    click_at(tab, six_pins[i])
    if i == 2 {
      pause(tab, how)
      carry_on(tab, how)
    }

    wait(time)
  }

  expect seen_at(tab, Point(9, -92)) == :grey
  hurry_to_bell(tab)
  expect tab.texts(css("h2")) == ["Amber steals it!"]
  expect tab.texts(css(".returns tbody tr")) == ["A 11 0 Ruby", "B 2 6 Amber", "C 3 5 Amber"]
}

test "a drag goes on steering after a pause" {
  set_time_limit(120s)
  tab = started_game()
  point_to(tab, fountain_cut[0])
  tab.pointer_down()
  wait(2200ms)
  point_to(tab, fountain_cut[1])
  wait(1s)
  pause(tab, :key)
  carry_on(tab, :key)
  wait(1200ms)
  point_to(tab, fountain_cut[2])
  wait(3s)
  tab.pointer_up()
  wait(2s)
  expect seen_at(tab, Point(8.5, -96)) == :grey and seen_at(tab, Point(-50, -36)) == :ruby
}

test "a key that's let go in another window isn't held on coming back" {
  set_time_limit(120s)
  tab = started_game()
  tab.press("up")
  wait(1s)
  tab.key_down("left")

  // The page never hears the key come up.
  tab.hide()
  tab.show()
  tab.press("p")
  wait(6s)
  expect seen_at(tab, Point(0, 20)) == :grey
}
