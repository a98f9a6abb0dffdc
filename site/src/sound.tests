import test_tabs { BrowserTab, css, wait }
import ./helpers/oaks { finish, open_oak, perfect_answers, perfect_for }
import ./helpers/page { answer }

type Ear {}

Ear is Speaker {
  fn play(self, _notes: [Note]) {}
}

with test_tabs, Speaker = Ear {}

// The sounds that some steps make, which are told apart by how many notes they have.
fn heard(steps: fn()) -> List<Cue> {
  earlier = Speaker.play.calls.size
  steps()
  Speaker.play.calls[earlier..].map(call => match call.args.notes.size {
    1 => Cue.creak
    3 => Cue.chime
    4 => Cue.crunch
    7 => Cue.fanfare
    else => panic("that's no sound of the game's")
  })
}

// Clicks a button, and listens until whatever it started is over.
fn listen(tab: BrowserTab, button: Str) -> List<Cue> {
  heard(() => {
    tab.click(button)
    wait(6s)
  })
}

fn without_creaks(cues: [Cue]) -> List<Cue> { cues.filter(cue => cue != :creak) }

test "a horn creaks in, chimes if it gets home, and crunches if it's forced" {
  (horn, turn, ending) = each(
    ("Horn B", "Anticlockwise", [Cue.chime].list()),
    ("Horn B", "Clockwise", [Cue.chime, Cue.crunch].list()),
    ("Horn A", "Anticlockwise", [Cue.crunch].list()),
  )

  tab = open_oak()
  expect listen(tab, horn) == []
  cues = listen(tab, turn)
  expect cues.first() == Cue.creak and without_creaks(cues) == ending
}

test "nothing is heard while the sound is off" {
  tab = open_oak()
  tab.click("Sound")
  tab.click("Horn A")
  expect listen(tab, "Clockwise") == []
  expect listen(tab, "Sound") == []
  expect without_creaks(listen(tab, "Horn B")) == [:chime]
}

test "someone who asks for less motion still hears the fanfare" {
  set_time_limit(120s)
  tab = open_oak()
  answer(tab, perfect_answers)
  tab.set_reduced_motion(true)
  expect listen(tab, "Unscrew Humphrey anticlockwise") == [:fanfare]
}

test "a replay that's skipped still chimes" {
  set_time_limit(120s)
  tab = open_oak()
  finish(tab, perfect_answers)
  tab.click("Replay Clover's hole")
  expect listen(tab, "Skip") == [:chime]
}

test "a verdict that comes back after a reload is silent, and the next trial isn't" {
  tab = open_oak()
  tab.click("Horn A")
  tab.click("Clockwise")
  expect heard(() => {
    tab.reload()
    wait(6s)
  }) == []

  expect without_creaks(listen(tab, "Horn A")) == [:crunch]
}

type Pace = watched | skipped | still

// What's heard of the trial that a button starts.
fn trial_sounds(tab: BrowserTab, button: Str, pace: Pace) -> List<Cue> {
  heard(() => {
    tab.click(button)
    if pace == :skipped { tab.click("Skip") }
    wait(5s)
  })
}

test "a trial sounds the same as an answer, for size and in a replay, and its end is always heard" {
  set_time_limit(240s)
  pace = Pace.all[each(0..Pace.all.size)]
  tab = open_oak()
  answer(tab, perfect_for(5))
  tab.click("Next hole")
  tab.set_reduced_motion(pace == :still)
  tab.set_frame_rate(10)

  tab.click("Horn B")
  answered = trial_sounds(tab, "Clockwise", pace)
  expect without_creaks(answered) == [:crunch]
  for _ in 0..2 { expect trial_sounds(tab, "Horn B", pace) == answered }
  expect without_creaks(listen(tab, "Unscrew Humphrey anticlockwise")) == [:fanfare]
  for _ in 0..2 {
    expect trial_sounds(tab, "Replay Humphrey's hole", pace) == answered
  }
}

test "Humphrey creaks and then has one fanfare, in a second game as in the first" {
  set_time_limit(240s)
  tab = open_oak()
  for game in 0..2 {
    if game > 0 { expect listen(tab, "Play again") == [] }
    answer(tab, perfect_answers)
    cues = listen(tab, css("button", showing: "Unscrew Humphrey"))
    expect cues.first() == Cue.creak and cues.last() == Cue.fanfare
    expect without_creaks(cues).size == 1
  }
}
