// What there is to hear as a round goes on.
import ./play { Play }

const ticks_per_beat = 15

pub type Cue = beat(Int) | tock | pane_closed(count: Int) | bell | crack | fanfare

// The sounds of what has happened since the play was at `last_tick`, with `last_panes` panes.
pub fn cues_since(current: Play, last_tick: Int, last_panes: Int) -> List<Cue> {
  claim never panics

  var cues = List<Cue>()
  if current.glass.panes.count > last_panes { cues.push(:pane_closed(current.glass.panes.count)) }

  beat = current.tick / ticks_per_beat
  if current.has_rung() {
    cues.push(:bell)
    if current.crack_count() > 0 { cues.push(:crack) }
    if current.verdict() is some(:won) { cues.push(:fanfare) }
  } else if beat > last_tick / ticks_per_beat {
    // The band falls silent for the last few seconds, and the clock takes over.
    if not current.is_in_final_seconds() {
      cues.push(:beat(beat - 1))
    } else if beat % 2 == 0 {
      cues.push(:tock)
    }
  }

  cues
}
