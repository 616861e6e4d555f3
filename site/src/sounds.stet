// Bells and horns, made from plain tones.
import browser
import storage

live muted_slot = storage.slot("bridge-up.muted", false)
pub live is_muted = @muted_slot.value

// A browser allows sound only after a click or a key press, so this is made at the first move.
var audio: AudioContext? = none

pub fn toggle_mute() { @muted_slot.set(not @is_muted) }

// The bridge's warning bell, and then the horn of any barge that's let through.
pub fn announce_move(does_barge_pass: Bool) {
  if @is_muted { return }
  if @audio is none and window.supports("AudioContext") { @audio = AudioContext() }
  for delay in [0.0, 0.2] { tone(:sine, 988.0, delay, 0.45, 0.08) }
  if does_barge_pass {
    for frequency in [147.0, 185.0] { tone(:sawtooth, frequency, 0.55, 1.3, 0.03) }
  }
}

// A peal of bicycle bells.
pub fn celebrate() {
  for i, frequency in [1047.0, 1319.0, 1568.0, 2093.0] {
    for strike in [0.0, 0.06] {
      tone(:triangle, frequency, 0.15 * F64(i) + strike, 0.7, 0.05)
    }
  }
}

fn tone(shape: OscillatorType, frequency: F64, delay: F64, seconds: F64, loudness: F64) {
  if @is_muted { return }
  context = @audio else return
  start = context.current_time + delay
  source = OscillatorNode(context, frequency: frequency, type: shape)
  volume = GainNode(context)
  volume.gain.set_value_at_time(0.0, start)
  volume.gain.linear_ramp_to_value_at_time(loudness, start + 0.01)
  volume.gain.exponential_ramp_to_value_at_time(0.001, start + seconds)
  source.connect(volume)
  volume.connect(context.destination)
  source.start(start)
  source.stop(start + seconds)
}
