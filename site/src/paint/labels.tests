import test_tabs { BrowserTab, wait }
import ../helpers/canvas { colour_at, forecast_hearts, seen_at, shows_pin }
import ../helpers/player { open_game, pick_round, pin_out, store_plan }
import ../rules/rounds

test "a label fades while anyone is under either of its pills, and not otherwise" {
  pills = [
    Plate { centre: Point(0, 0), width: 30.0, height: 8.0 },
    Plate { centre: Point(0, 8), width: 60.0, height: 8.0 },
  ]

  for (at, expected) in [
    (Point(0, 0), 0.35), (Point(31, 8), 0.35), (Point(25, -3), 1.0), (Point(0, 17), 1.0),
  ] {
    expect opacity(pills, [Point(90, 0), at]) == expected
  }
}

test "the band shows through a warning as it passes, in a forecast and in a try" with test_tabs {
  set_time_limit(120s)

  // These cut off two empty corners, so that the rest is too full and isn't waiting to be divided.
  pins = [Point(10, -100), Point(35, -70), Point(64, -77), Point(70, -45), Point(98, -20)]
  tab = open_game()
  pin_out(tab, pins)
  heart = forecast_hearts(pins)[0]

  // This is on the warning's pill, below its words.
  margin = heart + Point(-22, 10.4)
  expect colour_at(tab, margin).b > 220
  if each(true, false) {
    tab.type("Time of day", "30")
    wait(200ms)
  } else {
    tab.click("Hand it to the apprentice")
    wait(10500ms)
  }

  expect 90 < colour_at(tab, margin).b < 170
  row = List.filled_by(24, i => colour_at(tab, heart + Point(F64(i) - 4.0, 7.7)))
  expect row.any(it => it.r > 240 and it.g < 170) and row.any(it => it.r < 110)
}

// At 390 pixels wide, a label's pixel takes this many of the window's units.
const on_a_phone = 0.41

// How red it is across a letter or a figure, at every half of a label's pixel.
fn reds_across(tab: BrowserTab, heart: Point, x: F64) -> List<Int> {
  List.filled_by(37, i => colour_at(tab, heart + Point(x + F64(i - 18) / 2.0, 2.5) * on_a_phone).r)
}

test "on a phone, a label that has faded over amber has solid words, and people show"
    with test_tabs {
  set_time_limit(120s)
  round = rounds.all[11]
  pins = round.route.flat_map(cut => cut)
  tab = open_game()
  tab.resize(390, 800, pixel_ratio: 2.0)
  store_plan(tab, pins, round: "Great Tracery: fair")
  pick_round(tab, "Great Tracery", :fair)
  hearts = forecast_hearts(pins, round_number: 11)
  tab.type("Time of day", "100")
  wait(600ms)

  // A and G are both amber, and only A's pill has faded.
  (faded, solid) = (hearts[0], hearts[6])
  margin = Point(-32, 8) * on_a_phone
  expect colour_at(tab, faded + margin).r > 120 and colour_at(tab, solid + margin).r < 70

  // Its letter and figures are as bright as G's, with at least three pixels as dark as G's pill.
  for x in [-42.0, -4.0, 38.0] {
    reds = reds_across(tab, faded, x)
    expect reds.max() == reds_across(tab, solid, x).max() and reds.count(red => red < 55) >= 6
  }

  // Earlier in the day, the conga goes right through A's label.
  tab.type("Time of day", "20")
  wait(600ms)
  pill = Plate { centre: faded, width: count_width * on_a_phone, height: pill_height * on_a_phone }
  under = round.town.crowd_at(0.2).filter(chip => pill.distance_to(chip.at) == 0.0)
  expect under.size >= 2 and under.all(chip => chip.vote == :ruby)
  for chip in under {
    expect [-1.2, 1.2].any(y => seen_at(tab, chip.at + Point(0, y)) == :ruby)
  }
}

test "no label hides a pin" with test_tabs {
  set_time_limit(120s)

  // The pins run all along the outside of a narrow pane, whose label is wider than it is.
  on_the_rim = List.filled_by(7, i => polar(2.7 + 0.15 * F64(i), 100.0))
  pins = on_the_rim + [Point(-75, -70), Point(-82, 0), Point(-75, 70)]
  tab = open_game()
  tab.resize(390, 800)
  pin_out(tab, pins)
  warning = Plate { centre: forecast_hearts(pins)[1] + Point(0, 10), width: 60.0, height: 10.0 }
  expect on_the_rim.any(pin => warning.distance_to(pin - Point(0, 2.9)) == 0.0)
  expect on_the_rim.all(pin => shows_pin(tab, pin))
}
