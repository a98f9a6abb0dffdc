// Sharing the browser's storage with the other pages of a site.
import test_tabs { BrowserTab, TabStorageArea, css, open_blank_tab }
import ./dice { Dice }
import ./playing { level, progress, sapling_41 }
import ./practising { CountingDice, complete, guess, practise }

with test_tabs, Dice = CountingDice {}

// An earlier version saved under these names, and any other page may.
const plain_names = ["game", "practice", "bests", "masteries", "muted"]

fn open_with(saves: [Str], address: Str) -> BrowserTab {
  tab = open_blank_tab()
  tab.set_reduced_motion(true)
  for i, text in saves { tab.store(:local, plain_names[i], text) }
  tab.visit(address)
  tab
}

fn bests_offered(tab: BrowserTab) -> List<Text> {
  tab.click("Practice")
  items = tab.texts(css("[role=menuitem]", showing: "Best"))
  tab.press("escape")
  items
}

test "another page's saves outlast a practice, an oak and the sound switch, and so do ours" {
  set_time_limit(240s)
  tab = open_with(["theirs"; 5], sapling_41)
  practise(tab, :ridges)
  _ = complete(tab, :ridges, "+++++++")
  tab.click("Leave practice")
  guess(tab, "D↺ A↺ A↺ B↺ A↻ A↻")
  for button in ["Unscrew Humphrey clockwise", "Sound"] { tab.click(button) }
  tab.reload()
  for name in plain_names { expect tab.stored(:local, name) == "theirs" }
  expect level(tab) == "Sapling ★1" and bests_offered(tab) == ["Ridge count Best: 7 holes"]
  expect tab.attribute("Sound", "aria-pressed") == "false"
}

// Everything in the browser's storage but what's under this game's own names.
fn not_ours(tab: BrowserTab) -> List<(Text, Text?)> {
  [TabStorageArea.local, :session].flat_map(area => {
    names = tab.stored_keys(area).filter(name => not name.starts_with("unscrew-the-unicorn/"))
    names.map(name => (name, tab.stored(area, name)))
  })
}

test "whatever is pressed, nothing is added, changed or removed under a name that isn't ours" {
  set_time_limit(240s)
  tab = open_with(List.filled(each(0, 5), "theirs"), each(sapling_41, "/?practice=twist"))
  before = not_ours(tab)
  guess(tab, "A↺")
  for _ in 0..6 {
    tab.run_random_steps(8)
    expect not_ours(tab) == before
  }
}
