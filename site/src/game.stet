// The state of the game, and the ways that it changes.
import ./rules/play { Play }
import ./rules/rounds

pub var play = Play(rounds.all[0].town, rounds.all[0].goal)
