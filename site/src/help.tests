import test_tabs { role, wait }
import ./helpers/panel { seconds_shown }
import ./helpers/player { open_game, pick_round, started_game }

with test_tabs

test "the help pauses the round, and keys pressed in it don't reach the game" {
  set_time_limit(120s)
  tab = started_game()
  tab.press("?")
  expect tab.is_visible(role(:dialog, "How to play"))
  tab.press("p")
  tab.press("r")
  wait(2s)
  tab.click("Close")
  expect tab.is_visible("Paused") and seconds_shown(tab) == 35
}

test "the help says how many people make a small pane in this round" {
  set_time_limit(120s)
  (town, fewest) = each(("Little Pewter", 5), ("Great Tracery", 6))
  tab = open_game()
  pick_round(tab, town, :fair)
  tab.click("How to play")
  expect tab.has_text(role(:dialog), "people ({fewest} this time) will stand on it at the bell.")
}

test "the help explains a pane that's left to divide" {
  set_time_limit(120s)
  tab = open_game()
  tab.press("?")
  expect tab.has_text(
    role(:dialog),
    "It has no warning, and the checklist counts it as “to divide”.",
  )
  expect tab.has_text(role(:dialog), "when the countdown shows 10, it gets its warning then.")
}

test "the help says how to be rid of a pane" {
  set_time_limit(120s)
  tab = open_game()
  tab.press("?")
  expect tab.has_text(role(:dialog), "cutting an unwanted pane down to scraps turns it to solder.")
}

test "the help explains plans, and lists their keys" {
  set_time_limit(120s)
  tab = open_game()
  tab.press("?")
  for words in ["up to 40 pins", "one star at most", "Place pins with keys", "Undo a change"] {
    expect tab.has_text(role(:dialog), words)
  }
}
