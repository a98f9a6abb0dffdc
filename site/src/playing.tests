// Helpers for the page tests.
import test_tabs { BrowserTab, css, open_tab, wait }

// The sapling with this number has these horns. A star marks the one that made the hole.
//
//      A                      B                       C                     D
//   1  left 4 medium slender  right 4 medium slender* left 3 wide even      right 3 wide even
//   2  left 4 close stout     left 3 wide slender     right 4 close stout*  right 3 wide slender
//   3  right 3 close stout    left 2 medium stout     left 3 close stout    right 2 medium stout*
//   4  right 4 medium even    left 2 close even       left 4 medium even*   right 2 close even
//   5  right 4 medium stout*  left 4 medium stout     left 3 close even     right 3 close even
//   6  right 4 wide stout*    right 3 medium slender  left 4 wide stout     left 3 medium slender
pub fn open_oak(level: Str = "sapling") -> BrowserTab { open_at("/?oak=3&level={level}") }

// A perfect game of this one is D↺ C↺ C↺ A↺ D↻ B↻.
pub const sapling_41 = "/?oak=41&level=sapling"

pub const games_key = "unscrew-the-unicorn/games"
pub const practices_key = "unscrew-the-unicorn/practices"

pub fn keeps_one(tab: BrowserTab, key: Str) -> Bool {
  tab.stored(:local, key) is some(text) and text.contains(`"kept"`)
}

pub fn open_at(address: Str) -> BrowserTab {
  tab = open_tab(address)
  tab.set_frame_rate(4)
  tab
}

pub fn progress(tab: BrowserTab) -> Text { tab.texts(css(".progress")).join("") }
pub fn level(tab: BrowserTab) -> Text { tab.texts(css(".segmented [aria-pressed=true]")).join("") }

// Reads answers that are written as in "D↺ B↻".
pub fn written(answers: Str) -> List<(Text, Text)> {
  answers.split(' ').list().map(word => {
    (
      Text(word.first_bytes(1)),
      Text(if word.ends_with("↻") { "Clockwise" } else { "Anticlockwise" }),
    )
  })
}

pub fn answer(tab: BrowserTab, letter: Str, turn: Str) {
  tab.click("Horn {letter}")
  tab.click(turn)
  tab.click("Skip")
}

pub const perfect_answers: List<(Text, Text)> = [
  ("B", "Anticlockwise"),
  ("C", "Anticlockwise"),
  ("D", "Anticlockwise"),
  ("C", "Clockwise"),
  ("A", "Anticlockwise"),
  ("A", "Anticlockwise"),
]

// Answers hole after hole, and stays at the last one's verdict.
pub fn answer_all(tab: BrowserTab, answers: [(Text, Text)]) {
  for i, (letter, turn) in answers {
    if i > 0 { tab.click("Next hole") }
    answer(tab, letter, turn)
  }
}

// Plays a whole game, as far as its results.
pub fn finish(tab: BrowserTab, answers: [(Text, Text)]) {
  answer_all(tab, answers)
  tab.click(css("button", showing: "Unscrew Humphrey"))
  wait(5s)
}
