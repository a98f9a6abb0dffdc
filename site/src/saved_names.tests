// Sharing the browser's storage with a site's other pages, and with an earlier version of this one.
import test_tabs { BrowserTab, TabStorageArea, open_blank_tab }
import ./dice { Dice }
import ./helpers/oaks { sapling_41 }
import ./helpers/page { answer, fresh_oak, level, open_still, open_with, progress, store_all }
import ./helpers/practices { CountingDice, complete, menu_with, offered, practise }

with test_tabs, Dice = CountingDice {}

// An earlier version saved under these names, and any other page may.
const plain_names = ["game", "practice", "bests", "masteries", "muted"]

fn under_plain_names(texts: [Str]) -> List<(Text, Text)> {
  List.filled_by(texts.size, i => (Text(plain_names[i]), Text(texts[i])))
}

test "another page's saves outlast a practice, an oak and the sound switch, and so do ours" {
  set_time_limit(240s)
  tab = open_with(under_plain_names(["theirs"; 5]), sapling_41, is_still: true)
  practise(tab, :ridges)
  _ = complete(tab, :ridges, "+++++++")
  tab.click("Leave practice")
  answer(tab, "D↺ A↺ A↺ B↺ A↻ A↻", is_still: true)
  for button in ["Unscrew Humphrey clockwise", "Sound"] { tab.click(button) }
  tab.reload()
  for name in plain_names { expect tab.stored(:local, name) == "theirs" }
  expect level(tab) == "Sapling ★1" and offered(tab) == menu_with(:ridges, 7)
  expect tab.attribute("Sound", "aria-pressed") == "false"
}

// Sapling 41 at hole 3, Left and right at hole 2, a sapling's ★4, a best of 9 and the sound off.
const earlier_saves: List<Text> = [
  `{"level":"sapling","number":41,"round":2,"choices":[`
    + `{"position":3,"turn":"anticlockwise"},{"position":2,"turn":"anticlockwise"}]}`,
  `{"skill":"twist","seed":41,"round":1,"choices":[{"position":1,"turn":"clockwise"}]}`,
  `{"by_level":{"sapling":4}}`,
  `{"by_skill":{"spacing":9}}`,
  "true",
]

fn expect_earlier_saves_shown(tab: BrowserTab) {
  tab.visit("/?practice=twist")
  expect progress(tab).starts_with("Hole 2 of 15")
  tab.visit("/")
  expect level(tab) == "Sapling ★4" and progress(tab) == "Hole 3 of 6 · 2 perfect"
  expect offered(tab) == menu_with(:spacing, 9)
  expect tab.attribute("Sound", "aria-pressed") == "false"
}

test "an earlier version's saves carry over once, and stay as they were" {
  set_time_limit(240s)
  tab = open_with(under_plain_names(earlier_saves), "/", is_still: true)
  expect_earlier_saves_shown(tab)
  answer(tab, "C↺ A↺ D↻ B↻", is_still: true)
  for button in ["Unscrew Humphrey clockwise", "Sound"] { tab.click(button) }
  tab.visit("/?practice=twist")
  tab.click("Leave practice")

  tab.visit("/?practice=twist")
  expect progress(tab).starts_with("Hole 1 of 15")
  tab.visit("/")
  expect level(tab) == "Sapling ★6" and progress(tab) == fresh_oak
  expect tab.attribute("Sound", "aria-pressed") == "true"
  for i, name in plain_names { expect tab.stored(:local, name) == earlier_saves[i] }
}

test "an earlier version's saves show in full storage, and carry over when there's room" {
  set_time_limit(120s)
  tab = open_blank_tab()
  store_all(tab, under_plain_names(earlier_saves))
  tab.set_storage_full(true)
  expect_earlier_saves_shown(tab)
  tab.set_storage_full(false)
  tab.reload()
  for name in plain_names { tab.store(:local, name, "theirs") }
  expect_earlier_saves_shown(tab)
}

test "each readable save carries over, whichever other is another page's" {
  set_time_limit(120s)
  theirs = each(0..5)
  texts = List.filled_by(5, i => if i == theirs { "theirs" } else { earlier_saves[i] })
  tab = open_with(under_plain_names(texts), "/", is_still: true)
  tab.reload()
  expect progress(tab).starts_with("Hole 3 of 6") == (theirs != 0)
  expect (level(tab) == "Sapling ★4") == (theirs != 2)
  expect offered(tab) == menu_with(:spacing, if theirs == 3 { none } else { 9 })
  expect (tab.attribute("Sound", "aria-pressed") == "false") == (theirs != 4)
  tab.visit("/?practice=twist")
  expect progress(tab).starts_with("Hole 2 of 15") == (theirs != 1)
}

test "what's saved under a plain name after the first visit isn't taken for ours" {
  tab = open_still("/")
  store_all(tab, under_plain_names(earlier_saves))
  tab.reload()
  expect level(tab) == "Sapling" and progress(tab) == fresh_oak
  expect offered(tab) == menu_with(:spacing, none)
  expect tab.attribute("Sound", "aria-pressed") == "true"
}

// Everything in the browser's storage but what's under this game's own names.
fn not_ours(tab: BrowserTab) -> List<(Text, Text?)> {
  [TabStorageArea.local, :session].flat_map(area => {
    names = tab.stored_keys(area).filter(name => not name.starts_with("unscrew-the-unicorn/"))
    names.map(name => (name, tab.stored(area, name)))
  })
}

test "whatever is pressed, nothing is added, changed or removed under a name that isn't ours" {
  set_time_limit(240s)
  theirs = under_plain_names(List.filled(each(0, 5), "theirs"))
  tab = open_with(theirs, each(sapling_41, "/?practice=twist"), is_still: true)
  before = not_ours(tab)
  answer(tab, "A↺", is_still: true)
  for _ in 0..6 {
    tab.run_random_steps(8)
    expect not_ours(tab) == before
  }
}
