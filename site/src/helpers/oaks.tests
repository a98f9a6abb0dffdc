// The oaks whose answers the page tests know, and playing one to its end.
import test_tabs { BrowserTab, css, wait }
import ./page { answer, open_at }

// The sapling with this number has these horns. A star marks the one that made the hole.
//
//      A                      B                       C                     D
//   1  left 4 medium slender  right 4 medium slender* left 3 wide even      right 3 wide even
//   2  left 4 close stout     left 3 wide slender     right 4 close stout*  right 3 wide slender
//   3  right 3 close stout    left 2 medium stout     left 3 close stout    right 2 medium stout*
//   4  right 4 medium even    left 2 close even       left 4 medium even*   right 2 close even
//   5  right 4 medium stout*  left 4 medium stout     left 3 close even     right 3 close even
//   6  right 4 wide stout*    right 3 medium slender  left 4 wide stout     left 3 medium slender
pub fn open_oak(level: Str = "sapling") -> BrowserTab { open_at("/?oak=3&level={level}") }

pub const perfect_answers = "B↺ C↺ D↺ C↻ A↺ A↺"

pub fn perfect_for(holes: Int) -> Text { perfect_answers.words().list()[..holes].join(" ") }

// A perfect game of this one is D↺ C↺ C↺ A↺ D↻ B↻.
pub const sapling_41 = "/?oak=41&level=sapling"

// Answers sapling 41's first two holes, and goes on to the third.
pub fn two_holes_in() -> BrowserTab {
  tab = open_at(sapling_41)
  answer(tab, "D↺ C↺")
  tab.click("Next hole")
  tab
}

// Plays a whole game, as far as its results.
pub fn finish(tab: BrowserTab, answers: Str) {
  answer(tab, answers)
  tab.click(css("button", showing: "Unscrew Humphrey"))
  wait(5s)
}
