import test_tabs { BrowserTab, css, wait }
import ../helpers/canvas {
  colour_at, forecast_hearts, has_two_ruby_digits, hearts_of, seen_at, shows_pin,
}
import ../helpers/panel { rows, standings }
import ../helpers/player {
  cut, hurry_to_bell, open_game, pick_round, pin_out, started_game, store_plan,
}
import ../rules/helpers { band_loop, fountain_cut, halved }
import ../rules/point { polar }
import ../rules/rounds

with test_tabs

test "a label fades while anyone is under either of its pills, and not otherwise" {
  pills = [
    Plate { centre: Point(0, 0), width: 30.0, height: 8.0 },
    Plate { centre: Point(0, 8), width: 60.0, height: 8.0 },
  ]

  for (at, expected) in [
    (Point(0, 0), 0.35), (Point(31, 8), 0.35), (Point(25, -3), 1.0), (Point(0, 17), 1.0),
  ] {
    expect opacity(pills, [Point(90, 0), at]) == expected
  }
}

test "the band shows through a warning as it passes, in a forecast and in a try" {
  set_time_limit(120s)

  // These cut off two empty corners, so that the rest is too full and isn't waiting to be divided.
  pins = [Point(10, -100), Point(35, -70), Point(64, -77), Point(70, -45), Point(98, -20)]
  tab = open_game()
  pin_out(tab, pins)
  heart = forecast_hearts(pins)[0]

  // This is on the warning's pill, below its words.
  margin = heart + Point(-22, 10.4)
  expect colour_at(tab, margin).b > 220
  if each(true, false) {
    tab.type("Time of day", "30")
    wait(200ms)
  } else {
    tab.click("Hand it to the apprentice")
    wait(10500ms)
  }

  expect 90 < colour_at(tab, margin).b < 170
  row = List.filled_by(24, i => colour_at(tab, heart + Point(F64(i) - 4.0, 7.7)))
  expect row.any(it => it.r > 240 and it.g < 170) and row.any(it => it.r < 110)
}

// At 390 pixels wide, a label's pixel takes this many of the window's units.
const on_a_phone = 0.41

// How red it is across a letter or a figure, at every half of a label's pixel.
fn reds_across(tab: BrowserTab, heart: Point, x: F64) -> List<Int> {
  List.filled_by(37, i => colour_at(tab, heart + Point(x + F64(i - 18) / 2.0, 2.5) * on_a_phone).r)
}

test "on a phone, a label that has faded over amber has solid words, and people show" {
  set_time_limit(120s)
  round = rounds.all[11]
  pins = round.route.flat_map(corners => corners)
  tab = open_game()
  tab.resize(390, 800, pixel_ratio: 2.0)
  store_plan(tab, pins, round: "Great Tracery: fair")
  pick_round(tab, "Great Tracery", :fair)
  hearts = forecast_hearts(pins, round_number: 11)
  tab.type("Time of day", "100")
  wait(600ms)

  // A and G are both amber, and only A's pill has faded.
  (faded, solid) = (hearts[0], hearts[6])
  margin = Point(-32, 8) * on_a_phone
  expect colour_at(tab, faded + margin).r > 120 and colour_at(tab, solid + margin).r < 70

  // Its letter and figures are as bright as G's, with at least three pixels as dark as G's pill.
  for x in [-42.0, -4.0, 38.0] {
    reds = reds_across(tab, faded, x)
    expect reds.max() == reds_across(tab, solid, x).max() and reds.count(red => red < 55) >= 6
  }

  // Earlier in the day, the conga goes right through A's label.
  tab.type("Time of day", "20")
  wait(600ms)
  pill = Plate { centre: faded, width: count_width * on_a_phone, height: pill_height * on_a_phone }
  under = round.town.crowd_at(0.2).filter(chip => pill.distance_to(chip.at) == 0.0)
  expect under.size >= 2 and under.all(chip => chip.vote == :ruby)
  for chip in under {
    expect [-1.2, 1.2].any(y => seen_at(tab, chip.at + Point(0, y)) == :ruby)
  }
}

test "no label hides a pin" {
  set_time_limit(120s)

  // The pins run all along the outside of a narrow pane, whose label is wider than it is.
  on_the_rim = List.filled_by(7, i => polar(2.7 + 0.15 * F64(i), 100.0))
  pins = on_the_rim + [Point(-75, -70), Point(-82, 0), Point(-75, 70)]
  tab = open_game()
  tab.resize(390, 800)
  pin_out(tab, pins)
  warning = Plate { centre: forecast_hearts(pins)[1] + Point(0, 10), width: 60.0, height: 10.0 }
  expect on_the_rim.any(pin => warning.distance_to(pin - Point(0, 2.9)) == 0.0)
  expect on_the_rim.all(pin => shows_pin(tab, pin))
}

test "only the pane that will be too full at the bell has a warning under its label" {
  set_time_limit(120s)

  // These halve the window, and then cut off an empty corner so that no pane is left to cut.
  pins = [Point(0, 0), Point(0, 100), Point(-40, 92), Point(-50, 50), Point(-95, 31)]
  tab = open_game()
  pin_out(tab, pins)
  tab.press("a")
  wait(10s)

  // The left half has 19 people now, and the right has 8. At the bell they'll have 11 and 16.
  expect forecast_hearts(pins)[..2].map(heart => colour_at(tab, heart + Point(0, 10.4)).b > 200)
    == [false, true]
}

test "the labels count who is there now, and only the cracked pane clouds over at the bell" {
  set_time_limit(120s)
  tab = started_game()
  tab.resize(1280, 800)
  tab.press("up")
  wait(7s)
  hearts = hearts_of(halved(), [])

  // Ruby has 14 and 2 now, and 6 and 10 at the bell.
  expect hearts.map(heart => has_two_ruby_digits(tab, heart)) == [true, false]
  hurry_to_bell(tab)
  wait(600ms)
  expect hearts.map(heart => has_two_ruby_digits(tab, heart)) == [false, true]
  expect colour_at(tab, Point(-60, 55)).g < 55 < colour_at(tab, Point(20, 78)).g
}

test "on a phone, the warning of a pane by the rim doesn't run off the canvas" {
  set_time_limit(120s)
  tab = started_game()
  tab.resize(360, 640)

  // The first pane is small, so its label stands above it. The second has room for one.
  (end, x) = each((Point(-92, 46), -89.0), (Point(-75, 70), -82.0))
  cut(tab, [Point(end.x, -end.y), Point(x, 0), end])
  wait(1s)
  expect standings(tab)[..2] == ["2 so far", "1 will crack, 1 to divide"]
  expect has_chalk_in_column(tab, -100.0) and not has_chalk_in_column(tab, -124.9)
}

fn has_chalk_in_column(tab: BrowserTab, x: F64) -> Bool {
  List
    .filled_by(35, row => colour_at(tab, Point(x, 3.0 * F64(row) - 60.0)))
    .any(it => it.r == 255 and it.b > 200)
}

test "a tight loop round the band glows and wins, and its label hides none of the eight" {
  set_time_limit(240s)
  tab = open_game()
  pick_round(tab, "Little Pewter", :fair)
  tab.click("Pour the lead")

  // The loop's corners are too close together for five frames a second.
  tab.set_frame_rate(20)
  cut(tab, band_loop)
  tab.set_frame_rate(5)
  cut(tab, fountain_cut)
  expect seen_at(tab, Point(60.4, 37.7)) == :blue

  hurry_to_bell(tab)
  expect tab.texts(css("h2")) == ["Fair and square!"] and tab.count(css(".awards .met")) == 3
  expect rows(tab) == ["A 6 5 Ruby", "B 2 6 Amber", "C 8 0 Ruby"]
  for width in [1280, 390] {
    tab.resize(width, 800)
    wait(200ms)
    for chip in rounds.all[1].town.crowd_at(1.0)[..8] { expect colour_at(tab, chip.at).r == 255 }
  }
}

test "a small pane's warning stands clear of its glass too" {
  set_time_limit(120s)
  tab = started_game()
  tab.resize(390, 800)
  cut(tab, [Point(-30, 98), Point(0, 75), Point(30, 98)])
  wait(1s)
  expect tab.texts(css(".advice")) == ["As things stand, pane B will crack. Start again?"]
  for x in [-9.0, 9.0] {
    for y in [85.0, 88.0] { expect seen_at(tab, Point(x, y)) == :blue }
  }
}
