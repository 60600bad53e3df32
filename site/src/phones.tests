// What a phone shows without being scrolled, from the pour to the result.
import test_tabs { BrowserTab, css, wait }
import ./helpers/panel { is_in_view }
import ./helpers/player { hurry_to_bell, open_phone, pick_round, store_plan }
import ./rules/helpers { bottom_cut, nobody, six_pins }
import ./rules/rounds

with test_tabs

data Screen { width: Int, height: Int }

const short_phones: List<Screen> = [
  (320, 568), (568, 320), (375, 553), (360, 640), (375, 667), (667, 375), (360, 740),
].map(((width, height)) => Screen { width, height })

// These go up to the largest phones, either way up, with and without a browser's bars.
const all_phones: List<Screen> = short_phones
  + [
    (320, 640), (360, 568), (390, 664), (390, 760), (360, 800), (390, 844), (412, 915), (430, 932),
    (640, 320), (640, 360), (740, 360), (844, 340), (844, 390), (932, 430),
  ].map(((width, height)) => Screen { width, height })

// Each target is wholly in view, and clear of the others and of the window.
fn check_in_view(tab: BrowserTab, screen: Screen, targets: [Text]) {
  boxes = (targets + [css("canvas")]).map(target => tab.bounding_box(target))
  for i, box in boxes {
    expect box.x >= 0.0 and box.x + box.width <= F64(screen.width)
    expect box.y >= 0.0 and box.y + box.height <= F64(screen.height)
    expect not boxes[..i].any(other => other.overlaps(box))
  }

  expect (screen, targets.filter(target => not is_in_view(tab, target))) == (screen, [])
}

fn check_driving(tab: BrowserTab, screen: Screen, pause: Text) {
  check_in_view(tab, screen, [css(".checklist"), css(".countdown"), pause, css(".advice")])
  expect not tab.overflows_horizontally(css(".panel"))
}

// The button has the focus, for Enter to press.
fn check_result(tab: BrowserTab, screen: Screen, button: Text) {
  check_in_view(tab, screen, [css("h2"), css("#reason"), button])
  expect tab.is_focused(button)
}

test "on a short phone, a win opens with its headline and reason in view" {
  set_time_limit(120s)
  screen = short_phones[each(0..short_phones.size)]
  tab = open_phone()
  tab.resize(screen.width, screen.height)
  store_plan(tab, six_pins)
  tab.click("Hand it to the apprentice")
  hurry_to_bell(tab, by_key: true)
  expect tab.texts(css("h2")) == ["Amber steals it!"]
  check_result(tab, screen, "Next round")
}

test "on a short phone, a doomed try shows its checklist and advice, and then why it lost" {
  set_time_limit(120s)
  screen = short_phones[each(0..short_phones.size)]
  tab = open_phone()
  tab.resize(screen.width, screen.height)
  store_plan(tab, bottom_cut)
  tab.click("Hand it to the apprentice")
  tab.press("b")
  wait(1250ms)
  expect tab.is_visible("1 will crack, 1 to divide") and tab.is_focused("Pause")
  expect tab.texts(css(".advice")) == ["As things stand, pane B will crack. Start again?"]
  check_driving(tab, screen, "Pause")

  wait(4s)
  expect tab.texts(css("h2")) == ["Too few panes"]
  check_result(tab, screen, "Try again")
}

// Nothing here scrolls the panel, so each phone shows it as it would have opened.
fn on_every_phone(tab: BrowserTab, check: fn(Screen)) {
  for screen in all_phones {
    tab.resize(screen.width, screen.height)
    check(screen)
  }
}

type Driver = nobody | apprentice | glazier

test "every phone has room for the longest checklists, advice and results, whoever drives" {
  set_time_limit(240s)
  (driver, seconds, advice, button) = each(
    (Driver.nobody, 0s, "Press on the frame to call the bead round.", "Try again"),
    (Driver.apprentice, 6s, "That's every pane. Leave the bead", "See all your stars"),
    (Driver.glazier, 1s, "The master glazier has the bead.", "Your turn"),
  )

  // The last round has the largest figures and the longest name.
  tab = open_phone()
  tab.resize(430, 932)
  store_plan(tab, rounds.all[11].route.flat_map(cut => cut), round: "Great Tracery: fair")
  pick_round(tab, "Great Tracery", :fair)
  tab.click(match driver {
    :nobody => "Pour the lead"
    :apprentice => "Hand it to the apprentice"
    :glazier => "Watch the glazier"
  })

  tab.press("b")
  wait(seconds)
  if driver == :apprentice { tab.press("left") }
  tab.press("p")
  expect tab.texts(css(".advice"))[0].starts_with(advice)
  on_every_phone(tab, screen => check_driving(tab, screen, "Carry on"))

  tab.press("p")
  hurry_to_bell(tab, by_key: true)
  on_every_phone(tab, screen => check_result(tab, screen, button))
}
