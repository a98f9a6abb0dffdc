// Short sounds, which follow what the pictures are doing.
import browser
import icons { Icon }
import ./paint/escape
import ./play
import ./rules/trial { arrived, lined_up, rested }
import ./saved
import ./trying

type Cue = creak | crunch | chime | fanfare

// A browser allows sound only after a click or a key press, so this is made for the first note.
var audio: AudioContext? = none

// The ending has the last word, unless a hole is being replayed.
live cue = match play.stage {
  :freeing => escape_cue()
  :finished if trying.is_over => none
  else => trial_cue()
}

// A creak is played again whenever this changes.
live notch = if @cue == Cue.creak {
  (9.0 * (trying.seconds + play.escape_seconds)).floor()
} else {
  0.0
}

fn escape_cue() -> Cue? {
  if play.escape_seconds < escape.pops { Cue.creak } else { Cue.fanfare }
}

fn trial_cue() -> Cue? {
  shown = try trying.shown
  if trying.seconds < lined_up { return none }
  if trying.seconds < arrived { return Cue.creak }
  match shown.trial.outcome() {
    :binds => Cue.crunch
    :tightens if trying.seconds > rested => Cue.crunch
    else => Cue.chime
  }
}

pub view Switch() {
  <button
    class="icon"
    aria-label="Sound"
    aria-pressed={not saved.is_muted}
    on.click={saved.toggle_sound()}
  >
    <Icon name={if saved.is_muted { icons.volume_x } else { icons.volume_2 }}/>
  </button>
}

task play_cues {
  restart on @cue, @notch

  if saved.is_muted { return }
  match @cue else return {
    :creak => note(150.0 + 25.0 * (@notch % 3.0), 0.0, 0.05, wave: :square)
    :crunch => for i, pitch in [98.0, 73.0, 87.0, 62.0] {
      note(pitch, 0.07 * F64(i), 0.2, wave: :sawtooth)
    }
    :chime => arpeggio([659.3, 784.0, 1046.5])
    :fanfare => arpeggio([523.3, 659.3, 784.0, 1046.5, 784.0, 1046.5, 1318.5])
  }
}

fn arpeggio(pitches: [F64]) {
  for i, pitch in pitches { note(pitch, 0.1 * F64(i), 0.8, wave: :triangle) }
}

fn note(pitch: F64, delay: F64, seconds: F64, wave: OscillatorType) {
  if @audio is none and window.supports("AudioContext") { @audio = AudioContext() }
  context = @audio else return
  start = context.current_time + delay
  tone = OscillatorNode(context, frequency: pitch, type: wave)
  volume = GainNode(context)
  volume.gain.set_value_at_time(if wave == :triangle { 0.12 } else { 0.04 }, start)
  volume.gain.exponential_ramp_to_value_at_time(0.001, start + seconds)
  tone.connect(volume)
  volume.connect(context.destination)
  tone.start(start)
  tone.stop(start + seconds)
}
