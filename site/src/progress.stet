// The player's best result in each round, which is kept in the browser.
import json { Json }
import storage
import ./rules/rounds { Round }

// A round is saved under its town and goal, so that adding a town wouldn't move anyone's stars.
data Saved { stars: Map<Text, Int> = Map() }
Saved is Json

live saved = storage.slot("progress", Saved {})

pub fn key_of(round: Round) -> Text { "{round.town.name}: {round.goal.name}" }

pub fn best_stars(round: Round) -> Int {
  (@saved.value.stars.get(key_of(round)) else 0).clamp(0, 3)
}

pub fn first_unwon_round() -> Int {
  rounds.all.find_where(round => best_stars(round) == 0) else 0
}

pub fn record(round: Round, stars: Int) {
  if stars <= best_stars(round) { return }
  key = key_of(round)
  @saved.change(it => it.stars[key] = max(it.stars.get(key) else 0, stars))
}
