// Each round's plan, which is kept in the browser. They're apart from the stars, so that a damaged
// plan can't cost any.
import json { Json, RawJson }
import storage
import ./progress { key_of }
import ./rules/plan { Plan }
import ./rules/point { Point }
import ./rules/rounds { Round }

// Each plan is read by itself, so that one that's damaged doesn't spoil the rest.
data SavedPlans { plans: Map<Text, RawJson> = Map() }
SavedPlans is Json

data SavedPlan { pins: List<(F64, F64)> }
SavedPlan is Json { is_saved = true }

live saved = storage.slot("plans", SavedPlans {})

pub fn load(round: Round) -> Plan {
  raw = @saved.value.plans.get(key_of(round)) else return Plan([])
  found = json.try_decode<SavedPlan>(raw.text()) else return Plan([])
  Plan(found.pins.map(((x, y)) => Point(x, y)))
}

pub fn save(round: Round, pins: [Point]) {
  key = key_of(round)
  raw = json.encode_raw(SavedPlan { pins: pins.map(pin => (pin.x, pin.y)) })
  @saved.change(it => it.plans[key] = copy raw)
}
