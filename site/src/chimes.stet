// Each cube rings as it lands, a note higher for each level, so a staircase plays a scale.
import browser
import storage

const lowest_hertz = 261.63
const pentatonic_semitones = [0, 2, 4, 7, 9]

// A struck metal bar rings at these multiples of its note, each with this loudness.
const partials = [(1.0, 0.12), (2.76, 0.03), (5.4, 0.01)]

// A test can't hear the browser, so it listens here.
pub port Speaker {
  // A browser only allows sound after a click or a key press, so call this from one.
  wake()
  chime(pitch: F64)
}

var audio: AudioContext? = none

live choice = storage.slot("sound", true)
pub live is_on = @choice.value

pub fn toggle() { @choice.set(not @is_on) }

pub fn wake() { Speaker.wake() }

fn hertz(level: Int) -> F64 {
  semitones = 12 * (level / 5) + pentatonic_semitones[level % 5]
  lowest_hertz * (F64(semitones) / 12.0).exp2()
}

expect hertz(4).round() == 440.0 and hertz(9).round() == 880.0

pub fn ring(level: Int) {
  claim Speaker.chime.calls.size == if old @is_on { 1 } else { 0 }

  if not @is_on { return }
  Speaker.chime(hertz(level))
}

pub data WebAudio {}

pub WebAudio is Speaker {
  fn wake(self) {
    if chimes.audio is none and window.supports("AudioContext") { chimes.audio = AudioContext() }
  }

  fn chime(self, pitch: F64) {
    context = chimes.audio else return
    now = context.current_time
    for (multiple, loudness) in partials {
      end = now + 1.4 / multiple
      tone = OscillatorNode(context, frequency: pitch * multiple)
      volume = GainNode(context)
      volume.gain.set_value_at_time(loudness, now)
      volume.gain.exponential_ramp_to_value_at_time(0.0001, end)
      tone.connect(volume)
      volume.connect(context.destination)
      tone.start(now)
      tone.stop(end)
    }
  }
}
