import test_tabs { BrowserTab, css, role, wait }
import ./helpers/panel { is_in_view, seconds_shown }
import ./helpers/player { open_game, pick_round, pin_out, started_game }
import ./rules/helpers { counts, six_pins, twelve_pins }
import ./rules/rounds

with test_tabs

test "the help pauses the round, and keys pressed in it don't reach the game" {
  set_time_limit(120s)
  tab = started_game()
  tab.press("?")
  expect tab.is_visible(role(:dialog, "How to play"))
  tab.press("p")
  tab.press("r")
  wait(2s)
  tab.click("Close")
  expect tab.is_visible("Paused") and seconds_shown(tab) == 35
}

test "the help says how many people make a small pane in this round" {
  set_time_limit(120s)
  (town, fewest) = each(("Little Pewter", 5), ("Great Tracery", 6))
  tab = open_game()
  pick_round(tab, town, :fair)
  tab.click("How to play")
  expect tab.has_text(role(:dialog), "people ({fewest} this time) will stand on it at the bell.")
}

test "the help explains a pane that's left to divide" {
  set_time_limit(120s)
  tab = open_game()
  tab.press("?")
  expect tab.has_text(
    role(:dialog),
    "It has no warning, and the checklist counts it as “to divide”.",
  )
  expect tab.has_text(role(:dialog), "when the countdown shows 10, it gets its warning then.")
}

test "the help says how to be rid of a pane" {
  set_time_limit(120s)
  tab = open_game()
  tab.press("?")
  expect tab.has_text(role(:dialog), "cutting an unwanted pane down to scraps turns it to solder.")
}

test "the help explains plans, and lists their keys" {
  set_time_limit(120s)
  tab = open_game()
  tab.press("?")
  for words in ["up to 40 pins", "one star at most", "Place pins with keys", "Undo a change"] {
    expect tab.has_text(role(:dialog), words)
  }
}

test "on a phone, the whole window and the button that starts it are on the first screen" {
  set_time_limit(120s)
  tab = open_game()
  tab.resize(390, 760)
  expect not tab.overflows_horizontally(css("html"))
    and not tab.overflows_horizontally(css(".panel"))
  (glass, button) = (tab.bounding_box(css("canvas")), tab.bounding_box("Pour the lead"))
  expect glass.width == 390.0 and glass.height == 390.0 and button.y + button.height <= 760.0
}

test "a small phone that's held sideways still has a window large enough to play on" {
  set_time_limit(120s)
  tab = open_game()
  tab.resize(568, 320)
  expect tab.bounding_box(css("canvas")).width >= 280.0
}

test "on a screen of any shape, the canvas has half the shorter side, and the panel fits beside it" {
  set_time_limit(240s)
  tab = open_game()
  if each(false, true) { tab.click("Pour the lead") }
  for width in [320, 420, 568, 667, 850, 1280] {
    for height in [256, 375, 560, 660, 840] {
      tab.resize(width, height)
      glass = tab.bounding_box(css("canvas"))
      expect 2.0 * min(glass.width, glass.height) >= F64(min(width, height))
      expect ["html", "main > header", ".panel"].all(it => not tab.overflows_horizontally(css(it)))
    }
  }
}

fn check_story_in_view(tab: BrowserTab, town: Str) {
  pick_round(tab, town, :upset)
  expect is_in_view(tab, css(".story")) and is_in_view(tab, "Pour the lead")
  expect not tab.bounding_box("Pour the lead").overlaps(tab.bounding_box(css(".story")))
  expect tab.is_focused("Pour the lead")
}

test "a phone shows each town's story, the rehearsal and the button, without scrolling" {
  set_time_limit(120s)
  tab = open_game()
  tab.resize(390, 800)
  for number in 0..rounds.all.size by 2 {
    town = rounds.all[number].town
    check_story_in_view(tab, town.name)
    expect tab.texts(css(".story")) == [town.story] and is_in_view(tab, css(".round-name"))
    expect not tab.bounding_box("Pour the lead").overlaps(tab.bounding_box("Time of day"))
  }

  // The advice needs its room.
  tab.click("Pour the lead")
  expect not tab.is_visible(css(".story")) and is_in_view(tab, css(".advice"))
}

test "where the panel has to scroll, it opens with the story in view" {
  set_time_limit(240s)
  tab = open_game()
  for (width, height) in [(320, 568), (360, 640), (568, 320), (844, 390), (660, 645)] {
    tab.resize(width, height)
    for town in ["Little Pewter", "Whirligig"] { check_story_in_view(tab, town) }
  }

  // At 400% zoom, the panel is shorter than its heading and the story together.
  tab.resize(320, 256)
  expect tab.is_visible(css(".story"))
}

test "a phone shows the window, the forecast, Undo and both ways to pour, without scrolling" {
  set_time_limit(120s)
  (pins, headline) = each((six_pins, "Amber steals it!"), (twelve_pins, "Too few panes"))
  tab = open_game()
  tab.resize(390, 800)
  pin_out(tab, pins)
  glass = tab.bounding_box(css("canvas"))
  expect glass.y >= 0.0 and glass.width == 390.0 and glass.height == 390.0
  targets: List<Text> = [
    css("p", text: "Forecast: {headline}"),
    "Undo",
    css(".aims"),
    "Time of day",
    "Pour the lead",
    "Hand it to the apprentice",
  ]

  boxes = targets.map(target => tab.bounding_box(target))
  for i, box in boxes {
    expect is_in_view(tab, targets[i]) and not boxes[..i].any(other => other.overlaps(box))
  }

  expect not tab.overflows_horizontally(css(".panel")) and tab.is_visible(css(".story"))
}

test "on a small screen, the ways to pour leave room to scroll to the forecast and Undo" {
  set_time_limit(240s)
  tab = open_game()
  pin_out(tab, six_pins)
  for (width, height) in [(320, 568), (360, 640), (568, 320), (420, 375), (320, 256)] {
    tab.resize(width, height)
    tab.click("Undo")
    expect not tab.bounding_box("Undo").overlaps(tab.bounding_box(css(".pouring")))
    expect is_in_view(tab, "Undo") and not tab.overflows_horizontally(css(".panel"))
  }
}
