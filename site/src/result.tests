import test_tabs { css }
import ./helpers/panel { rows, standings }
import ./helpers/player { hurry_to_bell, open_game, pick_round, store_plan }
import ./rules/point { Point }

with test_tabs

test "the apprentice's uneven win misses one star, and isn't given the one for thrift" {
  set_time_limit(120s)
  pins: List<Point> = [
    Point(8, -100), Point(17, -19), Point(100, 2), Point(0, 100), Point(10, 76), Point(72, 6),
    Point(99, 14),
  ]

  tab = open_game()
  store_plan(tab, pins, round: "Little Pewter: fair")
  pick_round(tab, "Little Pewter", :fair)
  tab.click("Hand it to the apprentice")
  hurry_to_bell(tab)
  expect tab.texts(css("h2")) == ["Fair and square!"]
  expect rows(tab) == ["A 8 5 Ruby", "B 2 6 Amber", "C 6 0 Ruby"]
  expect standings(tab) == ["earned", "missed", "32 used"]
  expect tab.texts(css(".awards .met")) == ["Win the round earned"]
}
