// Plays notes through the browser. It's a port, so that a test can listen in its place.
import browser

// `pitch` is a MIDI note number. The note starts after `delay` seconds.
pub data Note { wave: OscillatorType, pitch: Int, loudness: F64, seconds: F64, delay: F64 }

pub port Speaker {
  // Some browsers only allow sound that was set up during a click or a key press.
  warm_up()
  play(note: Note)

  // Nothing more is ever heard of the notes so far, whether they're sounding or still due.
  silence()
}

var audio: AudioContext? = none

// Every note goes through this.
var mixer: GainNode? = none

pub data WebAudio {}

pub WebAudio is Speaker {
  fn warm_up(self) { open_audio() }
  fn play(self, note: Note) { schedule(note) }
  fn silence(self) { unplug_mixer() }
}

fn open_audio() {
  if @audio is none and window.supports("AudioContext") { @audio = AudioContext() }
}

fn schedule(note: Note) {
  context = @audio else return
  start = context.current_time + note.delay
  frequency = 440.0 * (F64(note.pitch - 69) / 12.0).exp2()
  tone = OscillatorNode(context, frequency: frequency, type: note.wave)
  volume = GainNode(context)
  volume.gain.set_value_at_time(0.0, start)
  volume.gain.linear_ramp_to_value_at_time(note.loudness, start + 0.01)
  volume.gain.exponential_ramp_to_value_at_time(0.0005, start + note.seconds)
  tone.connect(volume)
  volume.connect(plugged_in_mixer(context))
  tone.start(start)
  tone.stop(start + note.seconds)
}

fn plugged_in_mixer(context: AudioContext) -> GainNode {
  if @mixer is some(mixer) { return mixer }
  fresh = GainNode(context)
  fresh.connect(context.destination)
  @mixer = fresh
  fresh
}

// If it were only turned down, its notes would come back when it was turned up.
fn unplug_mixer() {
  if @mixer is some(mixer) { mixer.disconnect() }
  @mixer = none
}
