const all = [little_pewter, conga_cross, bunbury, coldharbour, whirligig, great_tracery]

test "amber is the minority in every town" {
  counts = all.map(town => town.commission(:upset).voters).map(it => (it.ruby, it.amber))
  expect counts == [(16, 11), (21, 15), (26, 18), (32, 23), (40, 25), (49, 35)]
}

test "everyone stays well inside the window, and walks without jumping" {
  for town in all {
    var before = town.crowd_at(0.0)
    for tick in 1..=town.bell_tick() {
      crowd = town.crowd_at(F64(tick) / F64(town.bell_tick()))
      for i, chip in crowd {
        expect chip.at.length() < 96.0 and chip.at.distance_to(before[i].at) < 0.5
      }

      before = crowd
    }
  }
}

test "at the bell, nobody is hidden behind anyone else" {
  for town in all {
    crowd = town.crowd_at(1.0)
    for i, chip in crowd {
      expect crowd[..i].all(other => other.at.distance_to(chip.at) > 4.0)
    }
  }
}
