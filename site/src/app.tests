import test_tabs { BrowserTab, css, role, wait }
import ./helpers/panel { rows, standings }
import ./helpers/player { cut, hurry_to_bell, open_game, pick_round, started_game, win_first_round }
import ./rules/point { Point }
import ./rules/rounds

with test_tabs

test "the first screen says who votes, and what the round asks for" {
  tab = open_game()
  expect tab.texts(css(".voters span")) == ["◆ 16 vote ruby", "● 11 vote amber"]
  expect tab.texts(css(".checklist li"))
    == ["Cut the glass into 3 panes", "Put 5 to 13 people in each", "Give amber the most panes"]
  expect tab.is_focused("Pour the lead")
}

test "a few clicks win the first round, and the next asks for a fair result from the same crowd" {
  set_time_limit(120s)
  tab = started_game()
  win_first_round(tab)
  expect tab.texts(css("h2")) == ["Amber steals it!"]
  expect rows(tab) == ["A 11 0 Ruby", "B 2 6 Amber", "C 3 5 Amber"]

  tab.press("enter")
  expect tab.texts(css("h2")) == ["Make it fair"]
  expect tab.texts(css(".voters span")) == ["◆ 16 vote ruby", "● 11 vote amber"]
  expect tab.is_visible("Give ruby 2 and amber 1")
}

// Leaves the frame, makes a quarter turn to the left near the centre, and runs on to the frame.
fn cut_a_quarter(tab: BrowserTab) {
  tab.press("up")
  wait(2s)
  hold(tab, "left", 600ms)
  wait(2600ms)
}

fn hold(tab: BrowserTab, key: Str, time: Duration) {
  tab.key_down(key)
  wait(time)
  tab.key_up(key)
}

test "the first round can be won without touching the pointer" {
  set_time_limit(120s)
  tab = open_game()
  tab.press("enter")
  cut_a_quarter(tab)
  hold(tab, "right", 3s)
  cut_a_quarter(tab)
  tab.press("b")
  wait(4s)
  expect tab.texts(css("h2")) == ["Amber steals it!"]
  expect rows(tab) == ["A 11 0 Ruby", "B 2 6 Amber", "C 3 5 Amber"]
}

test "one cut is too few, and the pane that was left to divide cracks" {
  set_time_limit(120s)
  tab = started_game()
  tab.press("up")
  wait(1s)
  expect tab.texts(css(".advice")) == ["Lead the bead on to the frame to close a pane."]
  wait(6s)
  expect standings(tab) == ["2 so far", "1 to divide", "now ruby 1, amber 1"]
  expect tab.count(css(".checklist .met")) == 0

  hurry_to_bell(tab)
  expect tab.texts(css("h2")) == ["Too few panes"] and not tab.is_visible("Next round")
  expect rows(tab) == ["A 6 5 Ruby", "B 10 6 Ruby, too many"]
  tab.click("Try again")
  expect tab.texts(css("h2")) == ["Make the minority win"]
}

test "the count says which pane cracked with too few people, and which with too many" {
  set_time_limit(120s)
  tab = started_game()
  tab.press("up")
  wait(6s)
  cut(tab, [Point(-100, -33), Point(-55, -55), Point(-33, -100)])
  wait(1s)
  expect tab.texts(css(".advice")) == ["As things stand, pane B will crack. Start again?"]
  hurry_to_bell(tab)
  expect tab.texts(css("h2")) == ["The glass cracked"]
  expect tab.is_visible("Each pane had to hold 5 to 13 people, and 2 didn't.")
  expect rows(tab) == ["A 6 5 Ruby", "B 10 6 Ruby, too many", "C 0 0 Tied, too few"]
}

test "the buttons pause, carry on and start again" {
  set_time_limit(120s)
  tab = started_game()
  tab.click("Hurry")
  tab.click("Pause")
  wait(1s)
  expect tab.is_visible("Paused") and tab.is_disabled("Hurry")
  tab.click("Carry on")
  wait(1500ms)
  expect not tab.is_visible("Paused") and tab.texts(role(:timer)) == ["34"]
  tab.click("Start again")
  expect tab.is_visible("Pour the lead")
}

test "the last round can be won by clicking along its route, and leads to the list of stars" {
  set_time_limit(240s)
  tab = open_game()
  pick_round(tab, "Great Tracery", :fair)
  tab.click("Pour the lead")
  for corners in rounds.all[11].route { cut(tab, corners) }
  wait(1s)
  expect tab.texts(css(".checklist .met small"))[..2] == ["7 so far", "0 will crack"]
  hurry_to_bell(tab)
  expect tab.is_visible("The panes went ruby 4, amber 3. That's each colour's share of the town.")
  tab.click("See all your stars")
  expect tab.texts(css(".stars"))[11].starts_with("★")
}

test "pressing things at random breaks nothing" {
  set_time_limit(240s)
  open_game().run_random_steps(40)
}
