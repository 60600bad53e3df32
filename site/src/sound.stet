// The band, the bell and the glass, all made from oscillators.
import browser
import storage
import ./rules/cues { Cue }
import ./speaker { Note, Speaker }

// A polka, in MIDI note numbers. The tune has a note for each beat, where 0 is a rest, and the
// bass has one for each bar of four.
const tune = [
  72, 76, 79, 0, 79, 81, 79, 76, 77, 0, 74, 0, 74, 76, 77, 0,
  71, 74, 77, 0, 77, 79, 77, 74, 76, 79, 72, 0, 72, 0, 0, 67,
]

const bass = [48, 48, 43, 43, 43, 43, 48, 48]

// A church bell's overtones, in semitones from its note.
const bell_partials = [-12, 0, 3, 7, 12, 19, 24]

// Mute may be pressed in another tab.
live mute_setting = storage.slot("muted", false, on.outside_change: silence_if_muted())
pub live is_muted = @mute_setting.value

pub fn warm_up() { Speaker.warm_up() }

pub fn toggle_mute() {
  @mute_setting.set(not @is_muted)
  silence_if_muted()
}

fn silence_if_muted() {
  if @is_muted { Speaker.silence() }
}

pub fn make(cue: Cue) {
  if @is_muted { return }
  match cue {
    :beat(beat) => play_beat(beat)
    :tock => note(:square, 84, 0.03, 0.05)
    :pane_closed(count) => for i in 0..2 {
      note(:sine, 80 + 2 * min(count, 8) + 7 * i, 0.1, 0.9, delay: 0.07 * F64(i))
    }
    :bell => for i, partial in bell_partials { note(:sine, 60 + partial, 0.1, 5.0 - 0.6 * F64(i)) }
    :crack => for i in 0..7 {
      note(:square, 96 + i * 7 % 13, 0.03, 0.07, delay: 0.2 + 0.03 * F64(i))
    }
    :fanfare => for i, pitch in [67, 72, 76, 79, 84] {
      note(:triangle, pitch, 0.12, 1.2, delay: 1.6 + 0.14 * F64(i))
    }
  }
}

fn play_beat(beat: Int) {
  root = bass[beat / 4 % bass.size]
  if beat % 2 == 0 {
    note(:triangle, if beat % 4 == 0 { root } else { root + 7 }, 0.16, 0.3)
  } else {
    for interval in [16, 19] { note(:triangle, root + interval, 0.04, 0.15) }
  }

  pitch = tune[beat % tune.size]
  if pitch > 0 { note(:sawtooth, pitch, 0.018, 0.35) }
}

fn note(wave: OscillatorType, pitch: Int, loudness: F64, seconds: F64, delay: F64 = 0.0) {
  Speaker.play(Note { wave, pitch, loudness, seconds, delay })
}
