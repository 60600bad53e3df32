// What a small screen shows without being scrolled.
import test_tabs { BrowserTab, css, wait }
import ./helpers/panel { is_in_view }
import ./helpers/player { hurry_to_bell, open_game, open_phone, pick_round, pin_out, store_plan }
import ./rules/helpers { bottom_cut, six_pins, twelve_pins }
import ./rules/rounds

with test_tabs

data Screen { width: Int, height: Int }

const short_phones: List<Screen> = [
  (320, 568), (568, 320), (375, 553), (360, 640), (375, 667), (667, 375), (360, 740),
].map(((width, height)) => Screen { width, height })

// These go up to the largest phones, either way up, with and without a browser's bars.
const all_phones: List<Screen> = short_phones
  + [
    (320, 640), (360, 568), (390, 664), (390, 760), (360, 800), (390, 844), (412, 915), (430, 932),
    (640, 320), (640, 360), (740, 360), (844, 340), (844, 390), (932, 430),
  ].map(((width, height)) => Screen { width, height })

// Before the pour.

test "on a phone, the whole window and the button that starts it are on the first screen" {
  set_time_limit(120s)
  tab = open_game()
  tab.resize(390, 760)
  expect not tab.overflows_horizontally(css("html"))
    and not tab.overflows_horizontally(css(".panel"))
  (glass, button) = (tab.bounding_box(css("canvas")), tab.bounding_box("Pour the lead"))
  expect glass.width == 390.0 and glass.height == 390.0 and button.y + button.height <= 760.0
}

test "a small phone that's held sideways still has a window large enough to play on" {
  set_time_limit(120s)
  tab = open_game()
  tab.resize(568, 320)
  expect tab.bounding_box(css("canvas")).width >= 280.0
}

test "on a screen of any shape, the canvas has half the shorter side, and the panel fits beside it" {
  set_time_limit(240s)
  tab = open_game()
  if each(false, true) { tab.click("Pour the lead") }
  for width in [320, 420, 568, 667, 850, 1280] {
    for height in [256, 375, 560, 660, 840] {
      tab.resize(width, height)
      glass = tab.bounding_box(css("canvas"))
      expect 2.0 * min(glass.width, glass.height) >= F64(min(width, height))
      expect ["html", "main > header", ".panel"].all(it => not tab.overflows_horizontally(css(it)))
    }
  }
}

fn check_story_in_view(tab: BrowserTab, town: Str) {
  pick_round(tab, town, :upset)
  expect is_in_view(tab, css(".story")) and is_in_view(tab, "Pour the lead")
  expect not tab.bounding_box("Pour the lead").overlaps(tab.bounding_box(css(".story")))
  expect tab.is_focused("Pour the lead")
}

test "a phone shows each town's story, the rehearsal and the button, without scrolling" {
  set_time_limit(120s)
  tab = open_game()
  tab.resize(390, 800)
  for number in 0..rounds.all.size by 2 {
    town = rounds.all[number].town
    check_story_in_view(tab, town.name)
    expect tab.texts(css(".story")) == [town.story] and is_in_view(tab, css(".round-name"))
    expect not tab.bounding_box("Pour the lead").overlaps(tab.bounding_box("Time of day"))
  }

  // The advice needs its room.
  tab.click("Pour the lead")
  expect not tab.is_visible(css(".story")) and is_in_view(tab, css(".advice"))
}

test "where the panel has to scroll, it opens with the story in view" {
  set_time_limit(240s)
  tab = open_game()
  for (width, height) in [(320, 568), (360, 640), (568, 320), (844, 390), (660, 645)] {
    tab.resize(width, height)
    for town in ["Little Pewter", "Whirligig"] { check_story_in_view(tab, town) }
  }

  // At 400% zoom, the panel is shorter than its heading and the story together.
  tab.resize(320, 256)
  expect tab.is_visible(css(".story"))
}

test "a phone shows the window, the forecast, Undo and both ways to pour, without scrolling" {
  set_time_limit(120s)
  (pins, headline) = each((six_pins, "Amber steals it!"), (twelve_pins, "Too few panes"))
  tab = open_game()
  tab.resize(390, 800)
  pin_out(tab, pins)
  glass = tab.bounding_box(css("canvas"))
  expect glass.y >= 0.0 and glass.width == 390.0 and glass.height == 390.0
  targets: List<Text> = [
    css("p", text: "Forecast: {headline}"),
    "Undo",
    css(".aims"),
    "Time of day",
    "Pour the lead",
    "Hand it to the apprentice",
  ]

  boxes = targets.map(target => tab.bounding_box(target))
  for i, box in boxes {
    expect is_in_view(tab, targets[i]) and not boxes[..i].any(other => other.overlaps(box))
  }

  expect not tab.overflows_horizontally(css(".panel")) and tab.is_visible(css(".story"))
}

test "on a small screen, the ways to pour leave room to scroll to the forecast and Undo" {
  set_time_limit(240s)
  tab = open_game()
  pin_out(tab, six_pins)
  for (width, height) in [(320, 568), (360, 640), (568, 320), (420, 375), (320, 256)] {
    tab.resize(width, height)
    tab.click("Undo")
    expect not tab.bounding_box("Undo").overlaps(tab.bounding_box(css(".pouring")))
    expect is_in_view(tab, "Undo") and not tab.overflows_horizontally(css(".panel"))
  }
}

// From the pour to the result.

// Each target is wholly in view, and clear of the others and of the window.
fn check_in_view(tab: BrowserTab, screen: Screen, targets: [Text]) {
  boxes = (targets + [css("canvas")]).map(target => tab.bounding_box(target))
  for i, box in boxes {
    expect box.x >= 0.0 and box.x + box.width <= F64(screen.width)
    expect box.y >= 0.0 and box.y + box.height <= F64(screen.height)
    expect not boxes[..i].any(other => other.overlaps(box))
  }

  expect (screen, targets.filter(target => not is_in_view(tab, target))) == (screen, [])
}

fn check_driving(tab: BrowserTab, screen: Screen, pause: Text) {
  check_in_view(tab, screen, [css(".checklist"), css(".countdown"), pause, css(".advice")])
  expect not tab.overflows_horizontally(css(".panel"))
}

// The button has the focus, for Enter to press.
fn check_result(tab: BrowserTab, screen: Screen, button: Text) {
  check_in_view(tab, screen, [css("h2"), css("#reason"), button])
  expect tab.is_focused(button)
}

test "on a short phone, a win opens with its headline and reason in view" {
  set_time_limit(120s)
  screen = short_phones[each(0..short_phones.size)]
  tab = open_phone()
  tab.resize(screen.width, screen.height)
  store_plan(tab, six_pins)
  tab.click("Hand it to the apprentice")
  hurry_to_bell(tab, by_key: true)
  expect tab.texts(css("h2")) == ["Amber steals it!"]
  check_result(tab, screen, "Next round")
}

test "on a short phone, a doomed try shows its checklist and advice, and then why it lost" {
  set_time_limit(120s)
  screen = short_phones[each(0..short_phones.size)]
  tab = open_phone()
  tab.resize(screen.width, screen.height)
  store_plan(tab, bottom_cut)
  tab.click("Hand it to the apprentice")
  tab.press("b")
  wait(1250ms)
  expect tab.is_visible("1 will crack, 1 to divide") and tab.is_focused("Pause")
  expect tab.texts(css(".advice")) == ["As things stand, pane B will crack. Start again?"]
  check_driving(tab, screen, "Pause")

  wait(4s)
  expect tab.texts(css("h2")) == ["Too few panes"]
  check_result(tab, screen, "Try again")
}

// Nothing here scrolls the panel, so each phone shows it as it would have opened.
fn on_every_phone(tab: BrowserTab, check: fn(Screen)) {
  for screen in all_phones {
    tab.resize(screen.width, screen.height)
    check(screen)
  }
}

type Driver = nobody | apprentice | glazier

test "every phone has room for the longest checklists, advice and results, whoever drives" {
  set_time_limit(240s)
  (driver, seconds, advice, button) = each(
    (Driver.nobody, 0s, "Press on the frame to call the bead round.", "Try again"),
    (Driver.apprentice, 6s, "That's every pane. Leave the bead", "See all your stars"),
    (Driver.glazier, 1s, "The master glazier has the bead.", "Your turn"),
  )

  // The last round has the largest figures and the longest name.
  tab = open_phone()
  tab.resize(430, 932)
  store_plan(tab, rounds.all[11].route.flat_map(cut => cut), round: "Great Tracery: fair")
  pick_round(tab, "Great Tracery", :fair)
  tab.click(match driver {
    :nobody => "Pour the lead"
    :apprentice => "Hand it to the apprentice"
    :glazier => "Watch the glazier"
  })

  tab.press("b")
  wait(seconds)
  if driver == :apprentice { tab.press("left") }
  tab.press("p")
  expect tab.texts(css(".advice"))[0].starts_with(advice)
  on_every_phone(tab, screen => check_driving(tab, screen, "Carry on"))

  tab.press("p")
  hurry_to_bell(tab, by_key: true)
  on_every_phone(tab, screen => check_result(tab, screen, button))
}
