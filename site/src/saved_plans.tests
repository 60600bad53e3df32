import test_tabs { BrowserTab, css }
import ./helpers/canvas { pin_count }
import ./helpers/panel { forecast_shown, invitation }
import ./helpers/player { hurry_to_bell, open_game, pick_round, pin_out }
import ./rules/helpers { six_pins }

with test_tabs

test "each round keeps its own plan through a reload" {
  set_time_limit(120s)
  tab = open_game()
  pin_out(tab, six_pins)
  pick_round(tab, "Little Pewter", :fair)
  expect pin_count(tab) == 0 and tab.is_disabled("Undo")
  pin_out(tab, six_pins)
  expect forecast_shown(tab) == ["Forecast: That wasn't fair"]
  tab.click("Clear")

  tab.reload()
  expect pin_count(tab) == 6 and forecast_shown(tab) == ["Forecast: Amber steals it!"]
  tab.click("Undo")
  expect pin_count(tab) == 5
  pick_round(tab, "Little Pewter", :fair)
  expect pin_count(tab) == 0 and forecast_shown(tab) == [invitation]
  tab.reload()
  expect pin_count(tab) == 5
}

test "a plan lasts through tries and rounds even with storage full, but leaving ends its history" {
  set_time_limit(120s)
  tab = open_game()
  tab.set_storage_full(each(false, true))
  pin_out(tab, six_pins[..2])
  tab.press_in("Clear", "enter")
  pin_out(tab, six_pins[..1])
  tab.press("r")
  pick_round(tab, "Little Pewter", :fair)
  pick_round(tab, "Little Pewter", :upset)
  expect pin_count(tab) == 1
  tab.press("z")
  expect pin_count(tab) == 0 and tab.is_disabled("Undo")
}

fn reload_with(tab: BrowserTab, plans: Str) {
  tab.store(:local, "progress", `{"stars":{"Little Pewter: fair":2,"Bunbury: upset":3}}`)
  tab.store(:local, "plans", plans)
  tab.reload()
}

test "nonsense in place of the plans costs no stars" {
  set_time_limit(120s)
  tab = open_game()
  reload_with(tab, "nonsense")
  expect forecast_shown(tab) == [invitation]
  pin_out(tab, six_pins[..1])
  tab.reload()
  expect pin_count(tab) == 1
  tab.click("Towns")
  expect tab.is_visible("5 of 36 stars")
}

test "a plan that's unreadable or breaks the rules is dropped, and the others are kept" {
  set_time_limit(240s)
  tab = open_game()
  forty = "[1,2],".repeat(39) + "[1,2]"
  samples: List<(Text, Int)> = [
    (forty, 40),
    (forty + ",[1,2]", 0),
    ("[1,2],[0,97]", 0),
    ("[1e999,0]", 0),
    (`"pin"`, 0),
  ]
  for (pins, kept) in samples {
    reload_with(
      tab,
      `{"plans":{"Little Pewter: fair":{"pins":[[1,2]]},"Little Pewter: upset":{"pins":[`
        + pins
        + "]}}}",
    )
    expect pin_count(tab) == kept
    pick_round(tab, "Little Pewter", :fair, stars: "2 stars")
    expect pin_count(tab) == 1
  }
}

test "two tabs share a plan, but one can't change it under the other's apprentice" {
  set_time_limit(240s)
  first = open_game()
  pin_out(first, six_pins[..5])
  second = open_game()
  pin_out(second, six_pins[5..])
  expect pin_count(first) == 6 and pin_count(second) == 6
  first.click("Hand it to the apprentice")
  second.click("Clear")
  expect pin_count(first) == 6
  hurry_to_bell(first)
  expect first.texts(css("h2")) == ["Amber steals it!"]
  first.click("Try again")
  expect pin_count(first) == 0 and first.is_disabled("Undo")
}
