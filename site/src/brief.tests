// The checklist's line about cracks, and what the window shows at the same moment.
import test_tabs { BrowserTab, becomes_true, css, wait }
import ./helpers/canvas { colour_at, has_two_ruby_digits, hearts_of, seen_at }
import ./helpers/panel { forecast_shown, is_in_view, rows, seconds_shown, standings }
import ./helpers/player { hurry_to_bell, open_game, pick_round, store_plan }
import ./rules/forecast { apprentice }
import ./rules/glazier { Glazier }
import ./rules/helpers { bottom_cut, edge_cut, fountain_cut, hairpin, pinned, six_pins, strip_pins }
import ./rules/point { Point }
import ./rules/rounds { Round }
import ./rules/tally { Chip }

with test_tabs

const limits_line = ".checklist:not(.aims) li:nth-child(2)"

fn standing(tab: BrowserTab) -> Text { tab.texts(css("{limits_line} small"))[0] }
fn is_ticked(tab: BrowserTab) -> Bool { tab.count(css("{limits_line}.met")) == 1 }

// What a try should have come to. `hearts` are where its labels were put, at the latest cut.
data Model { will_hold: List<Int>, hearts: List<Point>, crowd: List<Chip> }

fn model_of(round: Round, driver: Glazier, pins: [Point], seconds: Int) -> Model {
  var play = Play(round.town, round.goal), steering = driver, at_last_cut = play
  for _ in 0..60 * seconds {
    steering.drive(edit play, 1)
    if play.recuts > at_last_cut.recuts { at_last_cut = play }
  }

  Model {
    will_hold: play.tallies_at_bell().map(tally => tally.total()),
    hearts: hearts_of(at_last_cut, pins),
    crowd: play.crowd(),
  }
}

fn first_round(points: [Point], seconds: Int) -> Model {
  pins = pinned(points).pins
  model_of(rounds.all[0], apprentice(pins), pins, seconds)
}

type Look = plain | warned | half_warned

// How each pane looks. Fractures are under a pixel wide in a small window, so this enlarges it.
fn looks(tab: BrowserTab, model: Model) -> List<Look> {
  tab.resize(1600, 1200)
  wait(200ms)
  seen = model.hearts.map(heart => {
    match (has_fractures(tab, heart, model.crowd), has_tag(tab, heart)) {
      (true, true) => Look.warned
      (false, false) => Look.plain
      else => Look.half_warned
    }
  })

  tab.resize(920, 520)
  seen
}

// Some of the hairlines from a pane's heart cross the row that's just above its label. People have
// glints of the same white, so if anyone is near, this looks along a row below the label.
fn has_fractures(tab: BrowserTab, heart: Point, crowd: [Chip]) -> Bool {
  is_crowded = crowd.any(chip => chip.at.distance_to(heart - Point(0, 3.9)) < 8.0)
  (down, reach) = if is_crowded { (12.0, 35) } else { (-3.9, 15) }
  List
    .filled_by(2 * reach + 1, i => colour_at(tab, heart + Point(0.2 * F64(i - reach), down)))
    .any(it => it.r > max(130, it.g - 25) and it.g > 120 and it.b > 130)
}

// A tag is pale all along its lower edge, even when it has faded.
fn has_tag(tab: BrowserTab, heart: Point) -> Bool {
  [-15.0, 0.0, 15.0]
    .map(x => colour_at(tab, heart + Point(x, 10.2)))
    .all(it => { it.r > 90 and it.g > 80 and it.b > 80 })
}

test "uncut glass is only waiting to be divided, whether the game is running or paused" {
  set_time_limit(120s)
  tab = open_game()
  expect not is_ticked(tab)
  tab.click("Pour the lead")
  wait(1s)
  if each(false, true) { tab.click("Pause") }
  expect tab.texts(css("{limits_line} span")) == ["Put 5 to 13 people in each"]
  expect standing(tab) == "1 to divide" and not is_ticked(tab)
  model = first_round([], 1)
  expect looks(tab, model) == [:plain]

  // It keeps its glow, and its label, which has 16 for ruby.
  tab.resize(1280, 800)
  wait(200ms)
  expect seen_at(tab, Point(25, 62)) == :ruby and has_two_ruby_digits(tab, model.hearts[0])
}

test "the apprentice's winning plan raises no alarm, and its line is ticked at the last cut" {
  set_time_limit(120s)
  tab = open_game()
  store_plan(tab, six_pins)
  tab.press("a")
  wait(8s)
  model = first_round(six_pins, 8)
  expect model.will_hold == [19, 8] and looks(tab, model) == [:plain, :plain]
  expect standing(tab) == "1 to divide" and not is_ticked(tab)
  wait(5800ms)
  expect standing(tab) == "0 will crack" and is_ticked(tab)
  hurry_to_bell(tab)
  expect tab.texts(css("h2")) == ["Amber steals it!"]
}

test "a pane with too few people has its warning while another waits, and a phone shows both" {
  set_time_limit(120s)
  tab = open_game()
  store_plan(tab, bottom_cut)
  tab.press("a")
  wait(8s)
  model = first_round(bottom_cut, 8)
  expect model.will_hold == [24, 3] and looks(tab, model) == [:plain, :warned]
  expect standing(tab) == "1 will crack, 1 to divide" and not is_ticked(tab)
  expect tab.texts(css(".advice")) == ["As things stand, pane B will crack. Start again?"]

  tab.resize(360, 800)
  expect is_in_view(tab, css("{limits_line} small")) and is_in_view(tab, css(".advice"))
  expect [".panel", limits_line].all(it => not tab.overflows_horizontally(css(it)))
}

test "with every pane cut, or one too many, a pane that's too full has its warning" {
  set_time_limit(120s)
  pins = fountain_cut + edge_cut + bottom_cut
  tab = open_game()
  store_plan(tab, pins)
  tab.press("a")
  wait(13s)
  three = first_round(pins, 13)
  expect standing(tab) == "2 will crack" and not is_ticked(tab)
  expect three.will_hold == [19, 8, 0] and looks(tab, three) == [:warned, :plain, :warned]

  wait(7s)
  four = first_round(pins, 20)
  expect standing(tab) == "3 will crack" and four.will_hold == [16, 8, 0, 3]
  expect looks(tab, four) == [:warned, :plain, :warned, :warned]
}

test "in round 11, the glazier has two panes to divide, then three, and then none" {
  set_time_limit(240s)
  tab = open_game()
  pick_round(tab, "Great Tracery", :upset)
  tab.click("Watch the glazier")
  round = rounds.all[10]
  wait(8s)
  two = model_of(round, Glazier(round.route), [], 8)
  expect standing(tab) == "2 to divide" and two.will_hold == [58, 26]
  expect looks(tab, two) == [:plain, :plain]

  wait(3800ms)
  three = model_of(round, Glazier(round.route), [], 12)
  expect standing(tab) == "3 to divide" and three.will_hold == [34, 26, 24]
  expect looks(tab, three) == [:plain, :plain, :plain]

  wait(10800ms)
  expect standing(tab) == "0 will crack" and is_ticked(tab)
}

test "a forecast is about the bell, so its pane that's too full cracks, until the lead is poured" {
  set_time_limit(120s)
  tab = open_game()
  store_plan(tab, fountain_cut)
  model = first_round(fountain_cut, 35)
  expect forecast_shown(tab) == ["Forecast: Too few panes"] and standing(tab) == "1 will crack"
  expect model.will_hold == [19, 8] and looks(tab, model) == [:warned, :plain]

  tab.click("Pour the lead")
  expect standing(tab) == "1 to divide" and looks(tab, first_round(fountain_cut, 0)) == [:plain]
}

test "a strip that the lead hides isn't in the checklist, and doesn't lose the round" {
  set_time_limit(120s)
  tab = open_game()
  store_plan(tab, strip_pins)
  expect forecast_shown(tab) == ["Forecast: Amber steals it!"]
  tab.press("a")
  wait(25s)
  expect standings(tab)[..2] == ["3 so far", "0 will crack"]
  expect looks(tab, first_round(strip_pins, 25)) == [:plain, :plain, :plain]
  hurry_to_bell(tab)
  expect tab.texts(css("h2")) == ["Amber steals it!"]
  expect rows(tab) == ["A 11 0 Ruby", "B 2 6 Amber", "C 3 5 Amber"]
}

test "nor does such a strip tick the number of panes" {
  set_time_limit(120s)
  tab = open_game()
  store_plan(tab, hairpin)
  expect standings(tab)[..2] == ["2 planned", "1 will crack"]
  expect tab.count(css(".checklist:not(.aims) .met")) == 0
  expect forecast_shown(tab) == ["Forecast: Too few panes"]
}

test "a pane that's still too full has its warning from when the countdown shows 10" {
  set_time_limit(240s)
  (pins, will_hold): (List<Point>, List<Int>) = each((fountain_cut, [19, 8]), ([], [27]))
  tab = open_game()
  store_plan(tab, pins)
  tab.click(if pins.is_empty() { "Pour the lead" } else { "Hand it to the apprentice" })
  model = first_round(pins, 25)
  wait(24400ms)
  expect model.will_hold == will_hold and looks(tab, model).all(it => it == :plain)
  expect seconds_shown(tab) == 11 and standing(tab) == "1 to divide"
  advice = tab.texts(css(".advice"))

  expect becomes_true(1s, () => seconds_shown(tab) == 10)
  expect standing(tab) == "1 will crack" and looks(tab, model)[0] == :warned
  expect tab.texts(css(".advice")) == advice
  hurry_to_bell(tab)
  expect tab.texts(css("h2")) == ["Too few panes"]
}

test "a hurry and a pause show that warning too, and dividing the pane in time still wins" {
  set_time_limit(240s)
  lap: List<Point> = [Point(100, 0), Point(0, 100), Point(-100, 0), Point(0, -100)]
  pins = fountain_cut + lap + lap + six_pins[3..]
  tab = open_game()
  store_plan(tab, pins)
  tab.press("a")
  tab.press("b")
  wait(3s)
  expect seconds_shown(tab) == 11 and standing(tab) == "1 to divide"
  wait(200ms)
  expect seconds_shown(tab) == 10 and standing(tab) == "1 will crack"

  tab.press("p")
  expect standing(tab) == "1 will crack" and looks(tab, first_round(pins, 26)) == [:warned, :plain]
  tab.press("p")
  wait(4400ms)
  expect seconds_shown(tab) == 5 and standing(tab) == "0 will crack" and is_ticked(tab)
  hurry_to_bell(tab)
  expect tab.texts(css("h2")) == ["Amber steals it!"]
}
