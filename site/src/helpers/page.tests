// Opening the page, answering a hole and reading what's shown, in an oak or a practice.
import test_tabs { BrowserTab, css, open_blank_tab, open_tab }
import ../rules/horn { Turn }
import ../words

pub const bests_key = "unscrew-the-unicorn/bests"
pub const games_key = "unscrew-the-unicorn/games"
pub const practices_key = "unscrew-the-unicorn/practices"

pub fn keeps_one(tab: BrowserTab, key: Str) -> Bool {
  tab.stored(:local, key) is some(text) and text.contains(`"kept"`)
}

pub fn open_at(address: Str) -> BrowserTab {
  tab = open_tab(address)
  tab.set_frame_rate(4)
  tab
}

// With less motion, each verdict comes at once.
pub fn open_still(address: Str, browser: Str = "tab") -> BrowserTab {
  tab = open_blank_tab(browser)
  tab.set_reduced_motion(true)
  tab.visit(address)
  tab
}

// Opens an address in a browser that already has these saves, each of which is a name and its text.
pub fn open_with(saves: [(Text, Text)], address: Str, is_still: Bool = false) -> BrowserTab {
  tab = open_blank_tab()
  if is_still { tab.set_reduced_motion(true) }
  store_all(tab, saves)
  tab.visit(address)
  tab
}

pub fn store_all(tab: BrowserTab, saves: [(Text, Text)]) {
  for (name, text) in saves { tab.store(:local, name, text) }
}

// The progress before anything has been answered.
pub const fresh_oak = "Hole 1 of 6 · 0 perfect"
pub const fresh_practice = "Hole 1 of 15 · Step 1 of 3 · Run 0 of 2"

pub fn progress(tab: BrowserTab) -> Text { tab.texts(css(".progress")).join("") }
pub fn level(tab: BrowserTab) -> Text { tab.texts(css(".segmented [aria-pressed=true]")).join("") }

// An answer is written as its horn's letter and then its turn, as in "D↺" or "B↻".
pub fn written(position: Int, turn: Turn) -> Text {
  "{words.letters[position]}{if turn == :clockwise { "↻" } else { "↺" }}"
}

// Gives one answer, which starts its trial.
pub fn choose(tab: BrowserTab, given: Str) {
  tab.click("Horn {given.first_bytes(1)}")
  tab.click(if given.ends_with("↻") { "Clockwise" } else { "Anticlockwise" })
}

// Answers hole after hole, as in "D↺ B↻", and stays at the last one's verdict. Each trial is
// skipped, unless the tab `is_still` and so has none.
pub fn answer(tab: BrowserTab, answers: Str, is_still: Bool = false) {
  for i, given in answers.words().list() {
    if i > 0 { tab.click("Next hole") }
    choose(tab, given)
    if not is_still { tab.click("Skip") }
  }
}
