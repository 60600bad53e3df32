import test_tabs { wait }
import ./helpers/canvas { colour_at }
import ./helpers/player { open_game }
import ./rules/point { Point }

with test_tabs

// Where one of the band's followers is at the start, and at the bell.
const at_start = Point(-39.3, -58.3)
const at_bell = Point(64.8, 38.8)

test "the slider shows the crowd at the bell, and the real day still begins at the start" {
  set_time_limit(120s)
  tab = open_game()
  tab.type("Time of day", "100")
  wait(5s)
  expect colour_at(tab, at_bell).r == 255 and colour_at(tab, at_start).r < 255
  tab.click("Pour the lead")
  wait(200ms)
  expect colour_at(tab, at_bell).r < 255 and colour_at(tab, at_start).r == 255
}

test "the rehearsal runs by itself, rests at the bell, and can be stopped" {
  set_time_limit(120s)
  tab = open_game()
  wait(11s)
  expect tab.value("Time of day") == "100"
  tab.click("Stop the rehearsal")
  wait(3s)
  expect tab.value("Time of day") == "100"
  tab.click("Run the rehearsal")
  wait(3s)
  expect tab.value("Time of day") != "100"
}
