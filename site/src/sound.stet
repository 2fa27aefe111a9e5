// The game's sounds, which are all made from plain tones.
import storage
import ./rules/blocks { Material }
import ./rules/sizes { Layers }
import ./speaker { Speaker, Tone }

live muted = storage.slot("muted", false)
pub live is_muted = @muted.value

pub fn toggle() { @muted.set(not @muted.value) }

fn sound(tone: Tone) {
  claim Speaker.play.calls.size == if old @muted.value { 0 } else { 1 }

  if @is_muted { return }
  Speaker.play(tone)
}

action sound_after(delay: Duration, tone: Tone) {
  overlap if running

  await sleep(delay)
  sound(tone)
}

// The five dolls are tuned to a pentatonic scale, with the smallest highest.
table voice(size: Layers) -> F64 {
  1 => 880.0
  2 => 784.0
  3 => 659.3
  4 => 587.3
  5 => 523.3
}

pub fn toss(size: Layers) {
  sound(Tone { pitch: voice(size) / 2.0, seconds: 0.16, volume: 0.1, bend: 1.7 })
}

pub fn bump(material: Material, size: Layers, speed: F64) {
  volume = min(speed / 2500.0, 0.3)
  sound(match material {
    :wood => Tone { pitch: voice(size), seconds: 0.06, volume, bend: 0.7 }
    :felt => Tone { pitch: 120.0, seconds: 0.14, volume, bend: 0.6 }
    :drumskin => Tone { pitch: 110.0, seconds: 0.35, volume: 0.4, bend: 2.4 }
  })
}

pub fn pop(size: Layers) {
  sound(Tone { pitch: 240.0, seconds: 0.08, volume: 0.4, bend: 0.5 })
  sound_after(40ms, Tone { pitch: voice(size), seconds: 0.2, volume: 0.2, bend: 2.0 })
}

pub fn snug(size: Layers) { tune([voice(size) * 1.5, voice(size)]) }
pub fn miss() { tune([233.1, 220.0]) }
pub fn fanfare() { tune([523.3, 659.3, 784.0, 659.3, 1046.5]) }

pub fn click() {
  sound(Tone { pitch: 1400.0, seconds: 0.05, volume: 0.15, bend: 0.5 })
}

pub fn ring() {
  for pitch in [1318.5, 1975.5, 2637.0] { sound(Tone { pitch, seconds: 1.3, volume: 0.08 }) }
}

fn tune(pitches: [F64]) {
  for beat, pitch in pitches {
    sound_after(110ms * beat, Tone { pitch, seconds: 0.4, volume: 0.16 })
  }
}
