// The game's sounds, which are all made from plain tones.
import browser
import storage
import ./rules/blocks { Material }
import ./rules/sizes { Layers }

live muted = storage.slot("muted", false)
pub live is_muted = @muted.value

// A browser allows sound only after a click or a key press, so this is made for the first note.
var audio: AudioContext? = none

pub fn toggle() { @muted.set(not @muted.value) }

// A tone starts after `delay`, and glides from `pitch` to `bend` times that while it dies away.
data Tone { pitch: F64, seconds: F64, volume: F64, bend: F64 = 1.0, delay: F64 = 0.0 }

fn sound(tone: Tone) {
  if @is_muted { return }
  if @audio is none and window.supports("AudioContext") { @audio = AudioContext() }
  context = @audio else return
  start = context.current_time + tone.delay
  end = start + tone.seconds

  oscillator = OscillatorNode(context, type: :triangle)
  oscillator.frequency.set_value_at_time(tone.pitch, start)
  oscillator.frequency.exponential_ramp_to_value_at_time(tone.pitch * tone.bend, end)
  loudness = GainNode(context)
  loudness.gain.set_value_at_time(tone.volume, start)
  loudness.gain.exponential_ramp_to_value_at_time(0.001, end)
  oscillator.connect(loudness)
  loudness.connect(context.destination)
  oscillator.start(start)
  oscillator.stop(end)
}

// The five dolls are tuned to a pentatonic scale, with the smallest highest.
table voice(size: Layers) -> F64 {
  1 => 880.0
  2 => 784.0
  3 => 659.3
  4 => 587.3
  5 => 523.3
}

pub fn toss(size: Layers) {
  sound(Tone { pitch: voice(size) / 2.0, seconds: 0.16, volume: 0.1, bend: 1.7 })
}

pub fn bump(material: Material, size: Layers, speed: F64) {
  volume = min(speed / 2500.0, 0.3)
  sound(match material {
    :wood => Tone { pitch: voice(size), seconds: 0.06, volume, bend: 0.7 }
    :felt => Tone { pitch: 120.0, seconds: 0.14, volume, bend: 0.6 }
    :drumskin => Tone { pitch: 110.0, seconds: 0.35, volume: 0.4, bend: 2.4 }
  })
}

pub fn pop(size: Layers) {
  sound(Tone { pitch: 240.0, seconds: 0.08, volume: 0.4, bend: 0.5 })
  sound(Tone { pitch: voice(size), seconds: 0.2, volume: 0.2, bend: 2.0, delay: 0.04 })
}

pub fn snug(size: Layers) { tune([voice(size) * 1.5, voice(size)]) }
pub fn miss() { tune([233.1, 220.0]) }
pub fn fanfare() { tune([523.3, 659.3, 784.0, 659.3, 1046.5]) }

pub fn click() {
  sound(Tone { pitch: 1400.0, seconds: 0.05, volume: 0.15, bend: 0.5 })
}

pub fn ring() {
  for pitch in [1318.5, 1975.5, 2637.0] { sound(Tone { pitch, seconds: 1.3, volume: 0.08 }) }
}

fn tune(pitches: [F64]) {
  for beat, pitch in pitches {
    sound(Tone { pitch, seconds: 0.4, volume: 0.16, delay: 0.11 * F64(beat) })
  }
}
