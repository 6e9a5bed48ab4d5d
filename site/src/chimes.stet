// A few quiet sounds, all of them made from one plain tone with an echo.
import browser
import json { Json }
import storage

data Preferences { is_muted: Bool = false }
Preferences is Json

live preferences = storage.slot("preferences", Preferences {})

pub live is_muted = @preferences.value.is_muted

pub fn toggle() { @preferences.change(it => it.is_muted = not it.is_muted) }

data Cave { context: AudioContext, mouth: GainNode }

// A browser allows sound only after a click or a key press, so this is made for the first note.
var cave: Cave? = none

fn build_cave() -> Cave {
  context = AudioContext()
  (mouth, echo, fading) =
    (GainNode(context), DelayNode(context, delay_time: 0.23), GainNode(context, gain: 0.35))
  mouth.connect(context.destination)
  mouth.connect(echo)
  echo.connect(fading)
  fading.connect(mouth)
  Cave { context, mouth }
}

// `pitch` is in semitones above the A at 440 Hz.
fn ring(pitch: Int, volume: F64, seconds: F64, after: F64 = 0.0) {
  if @is_muted { return }
  if @cave is none and window.supports("AudioContext") { @cave = build_cave() }
  Cave { context, mouth } = @cave else return
  start = context.current_time + after
  tone = OscillatorNode(context, frequency: 440.0 * (F64(pitch) / 12.0).exp2())
  envelope = GainNode(context, gain: 0.0)
  envelope.gain.set_value_at_time(0.0, start)
  envelope.gain.linear_ramp_to_value_at_time(volume, start + 0.006)
  envelope.gain.exponential_ramp_to_value_at_time(0.0001, start + seconds)
  tone.connect(envelope)
  envelope.connect(mouth)
  tone.start(start)
  tone.stop(start + seconds)
}

fn arpeggio(pitches: [Int]) {
  for i, pitch in pitches { ring(pitch, 0.06, 1.8, after: 0.13 * F64(i)) }
}

pub fn found() { arpeggio([12, 19, 24]) }
pub fn surfaced() { arpeggio([-12, -5, 0, 4, 7]) }

// The pitch rises with the layers, so that a count can be heard.
pub fn chalked(layers_up: Int) { ring(7 + layers_up, 0.04, 0.15) }
