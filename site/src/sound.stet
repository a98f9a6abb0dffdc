// Short sounds, which follow what the pictures are doing.
import browser
import icons { Icon }
import ./freeing
import ./paint/escape
import ./play
import ./rules/trial { arrived, lined_up, rested }
import ./saved
import ./speaker { Note, Speaker }
import ./trying

type Cue = creak | crunch | chime | fanfare

live trial_cue = cue_of_trial()
live trial_notch = notch_at(@trial_cue, trying.seconds)
live escape_cue = cue_of_escape()
live escape_notch = notch_at(@escape_cue, freeing.seconds)

// A creak is played again whenever its notch changes.
fn notch_at(cue: Cue?, seconds: F64) -> F64 {
  if cue == Cue.creak { (9.0 * seconds).floor() } else { 0.0 }
}

fn cue_of_escape() -> Cue? {
  if not freeing.is_escaping { return none }
  if freeing.seconds < escape.pops { Cue.creak } else { Cue.fanfare }
}

fn cue_of_trial() -> Cue? {
  shown = try trying.shown

  // A sound as the page opens would come before the browser allows any.
  if shown.was_missed or trying.seconds < lined_up { return none }
  if trying.seconds < arrived { return Cue.creak }
  match shown.trial.outcome() {
    :binds => Cue.crunch
    :tightens if trying.seconds > rested => Cue.crunch
    else => Cue.chime
  }
}

pub view Switch() {
  <button
    class="icon"
    aria-label="Sound"
    aria-pressed={not saved.is_muted}
    on.click={saved.toggle_sound()}
  >
    <Icon name={if saved.is_muted { icons.volume_x } else { icons.volume_2 }}/>
  </button>
}

task sound_trial {
  restart on trying.starts, @trial_cue, @trial_notch

  // A horn may still be trying the hole as Humphrey is unscrewed, and he has the last word.
  if play.stage != :freeing { play_cue(@trial_cue else return, @trial_notch) }
}

task sound_escape {
  restart on @escape_cue, @escape_notch

  play_cue(@escape_cue else return, @escape_notch)
}

fn play_cue(cue: Cue, notch: F64) {
  if not saved.is_muted { Speaker.play(notes_of(cue, notch)) }
}

fn notes_of(cue: Cue, notch: F64) -> List<Note> {
  match cue {
    :creak => [
      Note { pitch: 150.0 + 25.0 * (notch % 3.0), delay: 0.0, seconds: 0.05, wave: :square },
    ]
    :crunch => phrase([98.0, 73.0, 87.0, 62.0], 0.07, 0.2, :sawtooth)
    :chime => phrase([659.3, 784.0, 1046.5], 0.1, 0.8, :triangle)
    :fanfare => phrase([523.3, 659.3, 784.0, 1046.5, 784.0, 1046.5, 1318.5], 0.1, 0.8, :triangle)
  }
}

// `gap` is the seconds from the start of one note to the start of the next.
fn phrase(pitches: [F64], gap: F64, seconds: F64, wave: OscillatorType) -> List<Note> {
  List.filled_by(pitches.size, i => Note { pitch: pitches[i], delay: gap * F64(i), seconds, wave })
}
