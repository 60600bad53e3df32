import test_tabs { css, role, wait }
import ./helpers/panel { seconds_shown }
import ./helpers/player { hurry_to_bell, open_game, pick_round, started_game, win_first_round }

with test_tabs

test "a win's stars outlast a later loss and a reload, which opens the first round not yet won" {
  set_time_limit(120s)
  tab = started_game()
  win_first_round(tab)

  // The route is 34.8 feet long, and the clicks overshoot its two corners a little.
  expect tab.texts(css(".checklist .met")) == [
    "Win the round earned",
    "With 6 to 12 people in each pane earned",
    "With at most 37 feet of lead 36 used",
  ]
  tab.click("Try again")
  tab.click("Pour the lead")
  hurry_to_bell(tab)

  tab.reload()
  expect tab.texts(css("h2")) == ["Make it fair"]
  tab.click("Towns")
  expect tab.is_visible("3 of 36 stars") and tab.texts(css(".stars"))[..2] == ["★★★", "☆☆☆"]
}

test "the list of towns pauses the round, and any other can be chosen from it" {
  set_time_limit(120s)
  tab = started_game()
  tab.click("Towns")
  wait(3s)
  tab.press("escape")
  expect tab.is_visible("Paused") and seconds_shown(tab) == 35

  pick_round(tab, "Great Tracery", :fair)
  expect not tab.is_visible(role(:dialog)) and tab.is_visible("Pour the lead")
  expect tab.texts(css(".checklist li"))
    == ["Cut the glass into 7 panes", "Put 6 to 18 people in each", "Give ruby 4 and amber 3"]
}

test "damaged progress doesn't stop the game" {
  set_time_limit(120s)
  tab = open_game()
  tab.store(:local, "progress", each("nonsense", `{"stars":{"Little Pewter: upset":-7}}`))
  tab.reload()
  tab.click("Towns")
  expect tab.is_visible("0 of 36 stars")
}
