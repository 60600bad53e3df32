import ./helpers { driven }
import ./rounds { all }

test "a day with one cut has a chime, the band, the clock, and then a bell and a crack" {
  var current = Play(all[0].town, :upset), heard = List<Cue>()
  while not current.has_rung() {
    (tick, panes) = (current.tick, current.glass.panes.count)
    current.advance(if tick == 0 { :inward } else { :ahead })
    heard.append(cues_since(current, tick, panes))
  }

  expect heard[0] == :beat(0) and heard.count(cue => cue is :beat(_)) == 119
  expect heard.filter(cue => cue is :pane_closed(_)) == [:pane_closed(2)]
  expect heard.count(cue => cue is :tock) == 10 and heard[heard.size - 2..] == [:bell, :crack]
}

expect cues_since(driven(all[0], all[0].route), 2099, 3) == [:bell, :fanfare]
