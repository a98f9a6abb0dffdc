// Plays notes. It's a port so that the tests can listen.
import browser

// `delay` is the seconds until it starts.
pub data Note { pitch: F64, delay: F64, seconds: F64, wave: OscillatorType }

pub port Speaker {
  play(notes: [Note])
}

// A browser allows sound only after a click or a key press, so this is made for the first note.
var audio: AudioContext? = none

pub data WebAudio {}

pub WebAudio is Speaker {
  fn play(self, notes: [Note]) {
    if speaker.audio is none and window.supports("AudioContext") { speaker.audio = AudioContext() }
    context = speaker.audio else return
    for note in notes { schedule(context, note) }
  }
}

fn schedule(context: AudioContext, note: Note) {
  start = context.current_time + note.delay
  tone = OscillatorNode(context, frequency: note.pitch, type: note.wave)
  volume = GainNode(context)
  volume.gain.set_value_at_time(if note.wave == :triangle { 0.12 } else { 0.04 }, start)
  volume.gain.exponential_ramp_to_value_at_time(0.001, start + note.seconds)
  tone.connect(volume)
  volume.connect(context.destination)
  tone.start(start)
  tone.stop(start + note.seconds)
}
