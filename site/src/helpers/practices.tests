// Starting a practice whose holes are known, and playing it by passes and misses.
import test_tabs { BrowserTab, css }
import ../dice { Dice }
import ../rules/horn { way_out }
import ../rules/practice { Practice }
import ../rules/puzzle { Puzzle }
import ../rules/skill { Skill }
import ./page { choose, progress, written }

pub shared type CountingDice { pub rolls: u32 = 0 }

pub CountingDice is Dice {
  fn roll(edit self) -> u32 {
    @rolls += 1
    @rolls
  }
}

// The holes of the practice that was started last.
pub fn dealt(skill: Skill) -> List<Puzzle> {
  Practice(skill, Dice.roll.calls.last()?.result else panic("no practice has started")).card.puzzles
}

// The mark is + for a perfect answer, - for a wrong horn, or ~ for the fitting horn and the wrong
// turn.
pub fn give(tab: BrowserTab, puzzle: Puzzle, mark: u8) {
  position = (puzzle.answer() + if mark == '-' { 1 } else { 0 }) % puzzle.candidates.size
  turn = way_out(if mark == '~' { puzzle.hole.mirrored().hand } else { puzzle.hole.hand })
  choose(tab, written(position, turn))
}

// Answers hole after hole, and stays at the last one's verdict. The result has the step that the
// page showed as each was asked.
pub fn give_all(tab: BrowserTab, holes: [Puzzle], marks: Str) -> Text {
  var steps = ""
  for i, mark in marks.bytes {
    if i > 0 { tab.click("Next hole") }
    shown = progress(tab)
    (_, some(rest)) = shown.cut_text("Step ") else panic("no step is shown")
    steps.add(rest.first_bytes(1))
    give(tab, holes[i], mark)
  }

  steps
}

// Plays the practice that was started last, as far as its summary.
pub fn complete(tab: BrowserTab, skill: Skill, marks: Str) -> Text {
  steps = give_all(tab, dealt(skill), marks)
  tab.click("See the summary")
  steps
}

pub fn practise(tab: BrowserTab, skill: Skill) {
  tab.click("Practice")
  tab.click(css("[role=menuitem]:nth-child({Int(skill) + 1})"))
}

// What the Practice menu lists.
pub fn offered(tab: BrowserTab) -> List<Text> {
  tab.click("Practice")
  items = tab.texts(css("[role=menuitem]"))
  tab.press("escape")
  items
}

// What it should list if this skill has this best, and no other has one.
pub fn menu_with(skill: Skill, best: Int?) -> List<Text> {
  var items: List<Text> = ["Left and right", "Ridge count", "Spacing", "Spacing and taper"]
  if best is some(holes) { items[Int(skill)].add(" Best: {holes} holes") }
  items
}
