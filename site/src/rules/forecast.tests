import ../wording { outcome }
import ./helpers { counts, hairpin, pinned, six_pins, strip_pins, twelve_pins }
import ./rounds { all }
import ./stars { feet_used }
import ./tally { count_votes }

fn first_round(points: [Point]) -> Forecast { foresee(all[0], pinned(points).pins) }

test "three pins make too few panes, five run on to the frame, and six win" {
  three = first_round(six_pins[..3]).play
  expect counts(three) == ["14/5", "2/6"] and outcome(three).headline == "Too few panes"
  expect three.warnings() is [some(:too_many), none]

  five = first_round(six_pins[..5]).play
  expect counts(five) == ["8/0", "2/6", "6/5"] and outcome(five).headline == "No upset this year"

  six = first_round(six_pins)
  expect counts(six.play) == ["11/0", "2/6", "3/5"]
    and outcome(six.play).headline == "Amber steals it!"
  expect feet_used(six.play) == 35 and six.missed is none
  expect count_votes(six.play.glass.panes, all[0].town.crowd_at(0.0)).map(it => (it.ruby, it.amber))
    == [(8, 0), (2, 6), (6, 5)]
  expect outcome(foresee(all[1], pinned(six_pins).pins).play).headline == "That wasn't fair"
}

test "moving the fifth pin out to the left cracks the glass" {
  var plan = pinned(six_pins)
  plan.move(4, Point(-85, 0))
  play = foresee(all[0], plan.pins).play
  expect counts(play) == ["14/5", "2/6", "0/0"] and outcome(play).headline == "The glass cracked"
}

test "a strip that's hidden between two lines is solder, and one that can be seen is a pane" {
  hidden = first_round(strip_pins).play
  expect counts(hidden) == ["11/0", "2/6", "3/5"] and outcome(hidden).headline == "Amber steals it!"

  seen = first_round(strip_pins[..6] + [Point(-30, 96), Point(-30, 0), Point(-30, -96)]).play
  expect outcome(seen).headline == "Too many panes" and counts(seen)[2] == "0/0"
  expect seen.warnings() is [none, none, some(:too_few), none]
}

test "a hidden strip doesn't make up the number of panes" {
  play = first_round(hairpin).play
  expect counts(play) == ["6/5", "10/6"] and play.crack_count() == 1
  expect outcome(play).headline == "Too few panes"
}

test "the bell cuts a long plan short" {
  long = first_round(twelve_pins)
  expect long.missed == some(9) and outcome(long.play).headline == "Too few panes"
  expect counts(long.play) == ["16/11"] and feet_used(long.play) == 126
}

test "a pin that's reached on the very last tick isn't missed" {
  end = first_round(twelve_pins).play.bead.at
  onward = (twelve_pins[9] - end).direction()

  // A pin is reached from 4.5 units away, and a tick covers 0.6.
  expect first_round(twelve_pins[..9] + [end + onward * 4.2]).missed is none
  expect first_round(twelve_pins[..9] + [end + onward * 4.8]).missed == some(9)
}

test "in frames of any length, the apprentice makes the forecast, and everyone counts once" (
  number: u8,
  spots: [(i8, i8); 6],
  frames: [u8; 5],
) {
  set_time_limit(120s)
  round = all[Int(number) % all.size]
  pins = pinned(spots.map(it => Point(F64(it.0), F64(it.1)))).pins
  var play = Play(round.town, round.goal), driver = apprentice(pins)
  while not play.has_rung() {
    for ticks in frames[..] + [1] { driver.drive(edit play, ticks) }
  }

  forecast = foresee(round, pins).play
  expect play == forecast and sketch(round, pins) == forecast.lines
  expect forecast.tallies().sum(it => it.total()) == round.town.roll().size
}
