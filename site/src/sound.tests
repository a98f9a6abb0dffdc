import test_tabs { BrowserTab, wait }
import ./playing { answer_all, finish, open_oak, perfect_answers }

type Ear {}

Ear is Speaker {
  fn play(self, _notes: [Note]) {}
}

with test_tabs, Speaker = Ear {}

// The sounds that some steps make, which are told apart by how many notes they have.
fn heard(steps: fn()) -> List<Cue> {
  earlier = Speaker.play.calls.size
  steps()
  Speaker.play.calls[earlier..].map(call => match call.args.notes.size {
    1 => Cue.creak
    3 => Cue.chime
    4 => Cue.crunch
    7 => Cue.fanfare
    else => panic("that's no sound of the game's")
  })
}

// Clicks a button, and listens until whatever it started is over.
fn listen(tab: BrowserTab, button: Str) -> List<Cue> {
  heard(() => {
    tab.click(button)
    wait(6s)
  })
}

fn without_creaks(cues: [Cue]) -> List<Cue> { cues.filter(cue => cue != :creak) }

test "a horn creaks in, chimes if it gets home, and crunches if it's forced" {
  (horn, turn, ending) = each(
    ("Horn B", "Anticlockwise", [Cue.chime].list()),
    ("Horn B", "Clockwise", [Cue.chime, Cue.crunch].list()),
    ("Horn A", "Anticlockwise", [Cue.crunch].list()),
  )

  tab = open_oak()
  expect listen(tab, horn) == []
  cues = listen(tab, turn)
  expect cues.first() == Cue.creak and without_creaks(cues) == ending
}

test "nothing is heard while the sound is off" {
  tab = open_oak()
  tab.click("Sound")
  tab.click("Horn A")
  expect listen(tab, "Clockwise") == []
  expect listen(tab, "Sound") == []
  expect without_creaks(listen(tab, "Horn B")) == [:chime]
}

test "someone who asks for less motion still hears the fanfare" {
  set_time_limit(120s)
  tab = open_oak()
  answer_all(tab, perfect_answers)
  tab.set_reduced_motion(true)
  expect listen(tab, "Unscrew Humphrey anticlockwise") == [:fanfare]
}

test "a replay that's skipped still chimes" {
  set_time_limit(120s)
  tab = open_oak()
  finish(tab, perfect_answers)
  tab.click("Replay Clover's hole")
  expect listen(tab, "Skip") == [:chime]
}
