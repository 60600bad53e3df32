// What a pause does to the steering.
import test_tabs { BrowserTab, css, wait }
import ./helpers/canvas { colour_at, pixel_of, seen_at }
import ./helpers/panel { rows }
import ./helpers/player { click_at, hurry_to_bell, open_game, point_to, started_game }
import ./rules/bead { Bead, Steering }
import ./rules/helpers { fountain_cut, six_pins }
import ./rules/point { Point }

with test_tabs

// A pause disables Hurry, so `key_on_hurry` leaves nothing with the focus.
type Pause = key | key_on_hurry | help | away | key_then_away

fn pause(tab: BrowserTab, how: Pause) {
  match how {
    :key | :key_then_away => tab.press("p")
    :key_on_hurry => tab.press_in("Hurry", "p")
    :help => tab.press("?")
    :away => {}
  }

  if how is :away | :key_then_away {
    tab.hide()
    tab.show()
  }
}

fn carry_on(tab: BrowserTab, how: Pause) {
  if how == :help { tab.press("escape") }
  expect tab.is_visible("Paused")
  tab.press("p")
}

test "a click's aim stands through a pause, so the six clicks still win" {
  set_time_limit(240s)
  how = each(Pause.key, Pause.help)
  tab = started_game()

  // These are how long the bead takes to get to each point.
  for i, time in [2s, 2200ms, 2400ms, 1s, 2400ms, 2600ms] {
    click_at(tab, six_pins[i])
    if i == 2 {
      pause(tab, how)
      carry_on(tab, how)
    }

    wait(time)
  }

  expect seen_at(tab, Point(9, -92)) == :grey
  hurry_to_bell(tab)
  expect tab.texts(css("h2")) == ["Amber steals it!"]
  expect rows(tab) == ["A 11 0 Ruby", "B 2 6 Amber", "C 3 5 Amber"]
}

test "a drag goes on steering after a pause" {
  set_time_limit(120s)
  tab = started_game()
  point_to(tab, fountain_cut[0])
  tab.pointer_down()
  wait(2200ms)
  point_to(tab, fountain_cut[1])
  wait(1s)
  pause(tab, :key)
  carry_on(tab, :key)
  wait(1200ms)
  point_to(tab, fountain_cut[2])
  wait(3s)
  tab.pointer_up()
  wait(2s)
  expect seen_at(tab, Point(8.5, -96)) == :grey and seen_at(tab, Point(-50, -36)) == :ruby
}

test "a key that's let go in another window isn't held on coming back" {
  set_time_limit(120s)
  tab = started_game()
  tab.press("up")
  wait(1s)
  tab.key_down("left")

  // The page never hears the key come up.
  tab.hide()
  tab.show()
  tab.press("p")
  wait(6s)
  expect seen_at(tab, Point(0, 20)) == :grey
}

test "a key that goes down during a pause doesn't steer" {
  set_time_limit(120s)
  tab = started_game()
  tab.press("up")
  wait(1s)
  tab.press("p")
  tab.key_down("left")
  tab.press("p")
  wait(6s)
  expect seen_at(tab, Point(0, 20)) == :grey
  hurry_to_bell(tab)
  expect tab.texts(css("h2")) == ["Too few panes"]
  expect rows(tab) == ["A 6 5 Ruby", "B 10 6 Ruby, too many"]
}

type Grip = click | mouse | finger | key

const first_aim = Point(-60, -20)
const second_aim = Point(60, -20)

fn take_hold(tab: BrowserTab, grip: Grip) {
  pixel = pixel_of(tab, first_aim)
  point_to(tab, first_aim)
  match grip {
    :click => click_at(tab, first_aim)
    :mouse => tab.pointer_down()
    :finger => tab.finger_down(css("canvas"), pixel.x, pixel.y)
    :key => tab.key_down("left")
  }
}

fn let_go(tab: BrowserTab, grip: Grip) {
  match grip {
    :click => {}
    :mouse => tab.pointer_up()
    :finger => tab.finger_up()
    :key => tab.key_up("left")
  }
}

// Where the bead ends up, if it's steered in each of these ways for 600 ms.
fn bead_after(moves: [Steering]) -> Point {
  var rolling = Bead()
  for steering in moves {
    for _ in 0..36 { rolling.roll(steering) }
  }

  rolling.at
}

test "however the game is paused, what's still down steers on, and what's let go leaves its aim" {
  set_time_limit(240s)
  how = Pause.all[each(0..Pause.all.size)]
  tab = open_game()
  tab.resize(568, 320)
  for grip in Grip.all {
    for lets_go in [false, true] {
      tab.click("Pour the lead")
      tab.press("up")
      wait(600ms)
      take_hold(tab, grip)
      pause(tab, how)
      if lets_go { let_go(tab, grip) }
      wait(200ms)
      carry_on(tab, how)
      wait(600ms)

      // Only a pointer that's still down takes the bead with it.
      pixel = pixel_of(tab, second_aim)
      point_to(tab, second_aim)
      if grip == :finger and not lets_go { tab.finger_move(css("canvas"), pixel.x, pixel.y) }
      wait(600ms)

      is_held = not lets_go and how is not :away | :key_then_away
      (first, second): (Steering, Steering) = match (grip, is_held) {
        (:key, true) => (:left, :left)
        (:key, false) => (:ahead, :ahead)
        (:mouse | :finger, true) => (:toward(first_aim), :toward(second_aim))
        else => (:toward(first_aim), :toward(first_aim))
      }

      // Only the bead is pure white.
      colour = colour_at(tab, bead_after([:inward, first, second]))
      expect (grip, lets_go, colour.g, colour.b) == (grip, lets_go, 255, 255)
      if not lets_go { let_go(tab, grip) }
      tab.press("r")
    }
  }
}
