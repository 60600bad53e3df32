import random
import ./commission { Verdict }
import ./helpers { driven }
import ./play { Play }
import ./point { polar }
import ./tally { count_votes }

test "every round is won by driving its route" {
  round = all[each(0..all.size)]
  expect driven(round, round.route).verdict() == some(Verdict.won)
}

test "the route for one goal loses the same town's other round" {
  number = each(0..all.size)
  expect driven(all[number], all[number ^ 1].route).verdict() == some(Verdict.wrong_result)
}

test "no route would win if the crowd stayed where it started" {
  round = all[each(0..all.size)]
  play = driven(round, round.route)
  expect play.commission.judge(count_votes(play.glass.panes, round.town.crowd_at(0.0))) != :won
}

// A clumsy player thinks for two seconds before each cut, misses each aim by up to four units,
// which is about a resident's width, and sees up to a fifth of a second late that it's been
// reached.
fn driven_clumsily(round: Round, seed: Int) -> Play {
  var play = Play(round.town, round.goal), rng = random.new(seed)
  for cut in round.route {
    for _ in 0..120 { play.advance(:ahead) }
    for i, corner in cut {
      aim = corner + polar(rng.float() * 6.3, rng.float() * 4.0)
      while not play.has_rung() and not play.bead.has_reached(aim) { play.advance(:toward(aim)) }
      for _ in 0..rng.below(13) {
        play.advance(if i == 0 { :toward(aim) } else { :ahead })
      }
    }
  }

  expect play.town.bell_tick() - play.tick > 5 * 60
  while not play.has_rung() { play.advance(:ahead) }
  play
}

test "a clumsy player who follows a route has time to spare, and wins twenty times in twenty" {
  set_time_limit(120s)
  round = all[each(0..all.size)]
  verdicts = List.filled_by(20, seed => driven_clumsily(round, seed).verdict())
  expect verdicts.count(verdict => verdict == some(Verdict.won)) == 20
}
