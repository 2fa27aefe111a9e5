// The one way that the page makes a noise. It's a port, so that a test can listen.
import browser

// A tone glides from `pitch` to `bend` times that while it dies away. It always starts at once, so
// that none can be waiting to start when the sound is turned off.
pub data Tone { pitch: F64, seconds: F64, volume: F64, bend: F64 = 1.0 }

pub port Speaker {
  play(tone: Tone)
}

// A browser allows sound only after a click or a key press, so this is made for the first note.
var audio: AudioContext? = none

pub data BrowserSpeaker {}

pub BrowserSpeaker is Speaker {
  fn play(self, tone: Tone) {
    if speaker.audio is none and window.supports("AudioContext") { speaker.audio = AudioContext() }
    context = speaker.audio else return
    start = context.current_time
    end = start + tone.seconds

    oscillator = OscillatorNode(context, type: :triangle)
    oscillator.frequency.set_value_at_time(tone.pitch, start)
    oscillator.frequency.exponential_ramp_to_value_at_time(tone.pitch * tone.bend, end)
    loudness = GainNode(context)
    loudness.gain.set_value_at_time(tone.volume, start)
    loudness.gain.exponential_ramp_to_value_at_time(0.001, end)
    oscillator.connect(loudness)
    loudness.connect(context.destination)
    oscillator.start(start)
    oscillator.stop(end)
  }
}
