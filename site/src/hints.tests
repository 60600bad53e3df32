import test_tabs { css, wait }
import ./helpers/canvas { colour_at }
import ./helpers/player { click_at, hurry_to_bell, open_game, pick_round }
import ./rules/point { Point }
import ./rules/rounds

with test_tabs

test "the glazier wins on the real page, can't be jogged, and earns the player nothing" {
  set_time_limit(120s)
  tab = open_game()
  tab.click("Watch the glazier")
  wait(1s)
  click_at(tab, Point(0, 0))
  tab.press("up")
  hurry_to_bell(tab)
  expect tab.texts(css("h2")) == ["Amber steals it!"]
  expect tab.stored(:local, "progress") is none and not tab.is_visible("Next round")

  // The glazier lets go of the bead for the player's own turn.
  tab.click("Your turn")
  tab.click("Pour the lead")
  hurry_to_bell(tab)
  expect tab.texts(css("h2")) == ["Too few panes"]
}

test "chalk stays for another try at the same round, and is wiped for a different one" {
  set_time_limit(120s)
  tab = open_game()
  first_number = rounds.all[0].route[0][0] * 1.08 + Point(3.2, 0)
  expect colour_at(tab, first_number).r < 200
  tab.click("Chalk a route")
  tab.click("Pour the lead")
  tab.click("Start again")
  wait(400ms)
  expect colour_at(tab, first_number).r == 255

  pick_round(tab, "Bunbury", :fair)
  expect tab.attribute("Chalk a route", "aria-pressed") == "false"
}

test "outlines of the crowd at the bell are free in the first town, and come with chalk later" {
  set_time_limit(120s)
  (number, is_free) = each((1, true), (3, false))
  town = rounds.all[number].town
  tab = open_game()
  pick_round(tab, town.name, :fair)
  tab.type("Time of day", "0")
  wait(400ms)

  // The arrows on the road are back where they were after three seconds.
  spot = town.crowd_at(1.0)[0].at
  before = colour_at(tab, spot)
  tab.click("Chalk a route")
  wait(3s)
  expect (colour_at(tab, spot).r < before.r - 20) == not is_free
}
