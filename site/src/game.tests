import test_tabs { BrowserTab, css, wait }
import ./helpers/canvas { pin_count, seen_at }
import ./helpers/panel { forecast_shown, has_the_bead, rows, standings }
import ./helpers/player {
  click_at, hurry_to_bell, open_game, pick_round, pin_out, point_to, started_game, store_plan,
  win_first_round,
}
import ./rules/forecast { foresee }
import ./rules/helpers { bottom_cut, six_pins, twelve_pins }
import ./rules/point { polar }
import ./wording { outcome, pane_name }

with test_tabs

const hand_over = "Hand it to the apprentice"
const drive_it = "Drive it yourself for the other stars."

fn has_saved(tab: BrowserTab, count: Int) -> Bool {
  tab.stored(:local, "progress") == `{"stars":{"Little Pewter: upset":` + "{count}" + `}}`
}

test "the apprentice wins one star through a pause and a hurry, and takes none away" {
  set_time_limit(240s)
  tab = open_game()
  pin_out(tab, six_pins)
  tab.click(hand_over)
  wait(3s)
  tab.click("Pause")
  click_at(tab, Point(0, 60))
  tab.press("left")
  tab.press("a")
  tab.click("Carry on")
  expect tab.texts(css(".advice")) == [has_the_bead]
  hurry_to_bell(tab)
  expect tab.texts(css("h2")) == ["Amber steals it!"] and tab.is_visible(drive_it)
  expect rows(tab) == ["A 11 0 Ruby", "B 2 6 Amber", "C 3 5 Amber"]
  expect tab.texts(css(".awards small")) == ["earned", "not earned", "35 used"]
  expect tab.count(css(".awards .met")) == 1 and has_saved(tab, 1)

  tab.click("Try again")
  tab.click("Pour the lead")
  win_first_round(tab)
  expect has_saved(tab, 3) and not tab.is_visible(drive_it)

  // With no plan, the same clicks use the same lead.
  expect tab.texts(css(".awards small")) == ["earned", "earned", "36 used"]

  tab.click("Try again")
  tab.press("a")
  hurry_to_bell(tab)
  expect tab.is_visible(drive_it) and has_saved(tab, 3)
}

test "at any frame rate, the apprentice is cut short by the bell just where the forecast was" {
  set_time_limit(240s)
  tab = open_game()
  pin_out(tab, twelve_pins)
  tab.click(hand_over)
  tab.set_frame_rate(each(3, 13))
  wait(1s)
  hurry_to_bell(tab)
  expect tab.texts(css("h2")) == ["Too few panes"] and rows(tab) == ["A 16 11 Ruby, too many"]
  expect tab.stored(:local, "progress") is none and not tab.is_visible(drive_it)

  line = foresee(rounds.all[0], twelve_pins).play.lines[0]
  for back in 1..line.size by 250 { expect seen_at(tab, line[line.size - back]) == :grey }
  expect seen_at(tab, line[line.size - 1] + Point(3, 0)) == :ruby
}

test "a press takes the bead for good, and a win after that still earns one star" {
  set_time_limit(240s)
  tab = open_game()
  pin_out(tab, six_pins)
  tab.click(hand_over)
  wait(600ms)
  click_at(tab, Point(100, 2))
  expect tab.texts(css(".advice"))[0].starts_with("Press on the frame")
  hurry_to_bell(tab)
  expect tab.texts(css("h2")) == ["Too few panes"] and rows(tab) == ["A 16 11 Ruby, too many"]

  tab.click("Try again")
  expect pin_count(tab) == 6
  tab.click(hand_over)
  wait(15s)
  click_at(tab, Point(100, 2))
  hurry_to_bell(tab)
  expect tab.texts(css("h2")) == ["Amber steals it!"] and tab.is_visible(drive_it)
  expect has_saved(tab, 1)
  tab.click("Try again")
  expect pin_count(tab) == 6 and forecast_shown(tab) == ["Forecast: Amber steals it!"]
}

test "a steering key takes the bead too" {
  set_time_limit(120s)
  tab = open_game()
  pin_out(tab, six_pins[..2])
  for key in ["left", "right", "up"] {
    tab.press("a")
    expect tab.is_visible(has_the_bead)
    tab.press(key)
    expect not tab.is_visible(has_the_bead)
    tab.press("r")
  }
}

test "the advice names a pane that the apprentice has doomed" {
  set_time_limit(120s)
  tab = open_game()
  pin_out(tab, bottom_cut)
  tab.press("a")
  tab.press("b")
  wait(2s)
  expect tab.texts(css(".advice")) == ["As things stand, pane B will crack. Start again?"]
}

// Each of these wins, after closing a pane that its next line turns to solder.
const corner_detour: List<Point> =
  six_pins[..3] + [Point(-42, -91), Point(-50, -60), Point(-82, -57)] + six_pins[3..]

const late_detour: List<Point> = six_pins
  + [Point(10, 99), Point(30, 68), Point(60, 80), Point(35, 94), Point(27, 60), Point(0, 100)]

test "the apprentice never gives up a plan that wins, and whoever takes over hears how it stands" {
  set_time_limit(240s)
  (pins, moment, standing, usual) = each(
    (corner_detour, 9200ms, "2 will crack", "As things stand, pane A will crack. Start again?"),
    (late_detour, 15800ms, "4 so far", "As things stand, that's too many panes. Start again?"),
  )

  tab = open_game()
  store_plan(tab, pins)
  tab.press("a")
  always(
    () => tab.texts(css(".advice")).all(it => it == has_the_bead),
    () => {
      wait(moment)
      expect standings(tab).has(standing) and tab.is_visible(has_the_bead)
      wait(2s)
      hurry_to_bell(tab)
    },
  )

  expect tab.texts(css("h2")) == ["Amber steals it!"]
  tab.click("Try again")
  tab.press("a")
  wait(moment)
  tab.press("left")
  expect tab.texts(css(".advice")) == [usual]
}

test "a plan that's handed over with a pin lifted still counts as forecast to win" {
  set_time_limit(120s)
  tab = open_game()
  store_plan(tab, corner_detour)
  for key in ["k", "n", "down"] { tab.press(key) }
  expect forecast_shown(tab) == ["Put the pin down for a forecast."]
  tab.press("a")
  wait(9200ms)
  expect tab.is_visible("2 will crack") and tab.texts(css(".advice")) == [has_the_bead]
}

test "with no pins, there's nothing to hand over" {
  set_time_limit(120s)
  tab = open_game()
  tab.press("a")
  expect tab.is_visible("Pour the lead") and not tab.is_visible(hand_over)
}

test "the largest town takes forty pins, a drag, and an apprentice who makes every pane foreseen" {
  set_time_limit(240s)
  pins = List.filled_by(40, i => polar(2.2 * F64(i), 94.0))
  tab = open_game()
  store_plan(tab, pins, round: "Great Tracery: upset")
  pick_round(tab, "Great Tracery", :upset)

  // The bead never gets to the last pin, so moving it leaves the line as it was.
  point_to(tab, pins[39])
  tab.pointer_down()
  point_to(tab, Point(0, 0))
  tab.pointer_up()
  model = foresee(rounds.all[10], pins).play
  expect pin_count(tab) == 40 and forecast_shown(tab)[0] == "Forecast: Too many panes"
  expect standings(tab)[..2]
    == ["{model.tallies().size} planned", "{model.crack_count()} will crack"]

  tab.press("a")
  tab.press("b")
  wait(10s)
  expect tab.texts(css("h2")) == ["Too many panes"] and tab.is_visible(outcome(model).reason)
  shown = rows(tab)
  for pane, votes in model.tallies() {
    expect shown[pane].starts_with("{pane_name(pane)} {votes.ruby} {votes.amber} ")
  }
}

test "starting again forgets the aim, so the bead stays on the frame" {
  set_time_limit(120s)
  tab = started_game()
  click_at(tab, Point(0, 50))
  wait(1s)
  tab.press("r")
  tab.click("Pour the lead")
  wait(8s)
  expect standings(tab)[0] == "1 so far"
  hurry_to_bell(tab)
  expect tab.texts(css("h2")) == ["Too few panes"] and rows(tab) == ["A 16 11 Ruby, too many"]
}
