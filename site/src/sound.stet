// The game's few sounds, made from plain tones.
import browser
import storage
import ./cues { Cue }
import ./retry

live setting = storage.slot("sound", true)
live retrier = retry.until_saved(@setting.has_failed, on.retry: save_again())
pub live is_on = @setting.value

var audio: AudioContext? = none

pub fn toggle() { @setting.set(not @is_on) }

// This tab's choice replaces any that another has saved meanwhile.
fn save_again() { @setting.set(@is_on) }

pub fn play(cue: Cue) {
  if not @is_on { return }
  match cue {
    :twang => tone(110.0, 330.0, 0.35)
    :bell => for pitch in [784.0, 1180.0] { tone(pitch, pitch, 1.4) }
    :ballot => tone(260.0, 130.0, 0.14)
    :bounce => tone(80.0, 240.0, 0.7)
    :onward => tune([392.0, 523.3, 587.3])
    :fanfare => tune([392.0, 440.0, 523.3, 587.3, 659.3, 587.3, 784.0])
    :flower => tune([1046.5, 1318.5, 1568.0])
  }
}

fn tune(pitches: [F64]) {
  for i, pitch in pitches { tone(pitch, pitch, 0.9, delay: F64(i) * 0.13) }
}

fn tone(from_pitch: F64, to_pitch: F64, seconds: F64, delay: F64 = 0.0) {
  Speaker.play(Tone { from_pitch, to_pitch, seconds, delay })
}

pub data Tone { from_pitch: F64, to_pitch: F64, seconds: F64, delay: F64 }

// It's a port so that a test can listen.
pub port Speaker {
  // Nothing is heard until this is called, which a browser allows only on a click or a key press.
  wake()
  play(tone: Tone)
}

pub data WebAudio {}

pub WebAudio is Speaker {
  fn wake(self) { open_audio() }
  fn play(self, tone: Tone) { synthesize(tone) }
}

fn open_audio() {
  if @audio is none and window.supports("AudioContext") { @audio = AudioContext() }
}

fn synthesize(note: Tone) {
  Tone { from_pitch, to_pitch, seconds, delay } = note
  context = @audio else return
  start = context.current_time + delay
  wave = OscillatorNode(context, type: :triangle)
  wave.frequency.set_value_at_time(from_pitch, start)
  wave.frequency.exponential_ramp_to_value_at_time(to_pitch, start + seconds / 2.0)

  volume = GainNode(context)
  volume.gain.set_value_at_time(0.12, start)
  volume.gain.exponential_ramp_to_value_at_time(0.001, start + seconds)
  wave.connect(volume)
  volume.connect(context.destination)
  wave.start(start)
  wave.stop(start + seconds)
}
