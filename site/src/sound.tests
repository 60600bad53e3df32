import test_tabs { wait }
import ./helpers/player { open_game, started_game, win_first_round }

test "muting outlasts a reload" with test_tabs {
  set_time_limit(120s)
  tab = open_game()
  expect tab.attribute("Mute", "aria-pressed") == "false"
  tab.press("m")
  tab.reload()
  expect tab.attribute("Mute", "aria-pressed") == "true"
  tab.click("Mute")
  expect tab.attribute("Mute", "aria-pressed") == "false"
}

type DeafSpeaker {}

DeafSpeaker is Speaker {
  fn warm_up(self) {}
  fn play(self, _note: Note) {}
  fn silence(self) {}
}

test "Mute cuts off the bell and the fanfare, and unmuting replays nothing"
    with test_tabs, Speaker = DeafSpeaker {} {
  set_time_limit(120s)
  tab = started_game()
  win_first_round(tab)
  wait(400ms)

  // The bell has over four seconds to ring, and the fanfare's five notes have yet to start.
  notes = Speaker.play.calls.map(call => call.args.note)
  expect notes.any(it => it.seconds == 5.0) and notes.count(it => it.delay > 1.0) == 5
  expect Speaker.silence.calls.is_empty()
  tab.press("m")
  expect Speaker.silence.calls.size == 1

  tab.press("m")
  wait(5s)
  expect Speaker.play.calls.size == notes.size

  tab.click("Next round")
  tab.click("Pour the lead")
  wait(1s)
  expect Speaker.play.calls.size > notes.size and Speaker.silence.calls.size == 1
}

test "the band stops at once for the button, or for Mute in another tab"
    with test_tabs, Speaker = DeafSpeaker {} {
  set_time_limit(120s)
  tab = started_game()
  wait(1s)
  if each(true, false) { tab.click("Mute") } else { tab.store(:local, "muted", "true") }
  played = Speaker.play.calls.size
  expect played > 0 and Speaker.silence.calls.size == 1
  wait(2s)
  expect Speaker.play.calls.size == played
}
