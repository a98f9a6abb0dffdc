// Helpers for the page tests of a practice.
import test_tabs { BrowserTab, css, open_blank_tab }
import ./dice { Dice }
import ./playing { progress, written }
import ./rules/horn { way_out }
import ./rules/practice { Practice }
import ./rules/puzzle { Puzzle }
import ./rules/skill { Skill }
import ./words

pub shared type CountingDice { pub rolls: u32 = 0 }

pub CountingDice is Dice {
  fn roll(edit self) -> u32 {
    @rolls += 1
    @rolls
  }
}

// The holes of the practice that was started last.
pub fn dealt(skill: Skill) -> List<Puzzle> {
  Practice(skill, Dice.roll.calls.last()?.result else panic("no practice has started")).puzzles
}

// With less motion, each verdict comes at once.
pub fn open_still(address: Str, browser: Str = "tab") -> BrowserTab {
  tab = open_blank_tab(browser)
  tab.set_reduced_motion(true)
  tab.visit(address)
  tab
}

// With less motion, there's no trial to skip.
pub fn guess(tab: BrowserTab, answers: Str) {
  for i, (letter, turn) in written(answers) {
    if i > 0 { tab.click("Next hole") }
    tab.click("Horn {letter}")
    tab.click(turn)
  }
}

// The mark is + for a perfect answer, - for a wrong horn, or ~ for the fitting horn and the wrong
// turn.
pub fn give(tab: BrowserTab, puzzle: Puzzle, mark: u8) {
  position = (puzzle.answer() + if mark == '-' { 1 } else { 0 }) % puzzle.candidates.size
  tab.click("Horn {words.letters[position]}")
  tab.click(way_out(if mark == '~' { puzzle.hole.mirrored().hand } else { puzzle.hole.hand }).label)
}

// Answers hole after hole, and stays at the last one's verdict. The result has the step that the
// page showed as each was asked.
pub fn give_all(tab: BrowserTab, holes: [Puzzle], marks: Str) -> Text {
  var steps = ""
  for i, mark in marks.bytes {
    if i > 0 { tab.click("Next hole") }
    shown = progress(tab)
    (_, some(rest)) = shown.cut_text("Step ") else panic("no step is shown")
    steps.add(rest.first_bytes(1))
    give(tab, holes[i], mark)
  }

  steps
}

// Plays the practice that was started last, as far as its summary.
pub fn complete(tab: BrowserTab, skill: Skill, marks: Str) -> Text {
  steps = give_all(tab, dealt(skill), marks)
  tab.click("See the summary")
  steps
}

pub fn practise(tab: BrowserTab, skill: Skill) {
  tab.click("Practice")
  tab.click(css("[role=menuitem]:nth-child({Int(skill) + 1})"))
}
