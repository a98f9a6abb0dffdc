import test_tabs { BrowserTab, css, wait }
import ./playing { answer, finish, open_at, sapling_41, written }

with test_tabs

fn progress(tab: BrowserTab) -> Text { tab.texts(css(".progress")).join("") }

test "a game comes back after a reload in a trial, and after its tab is closed" {
  set_time_limit(120s)
  tab = open_at(sapling_41)
  answer(tab, "D", "Anticlockwise")
  tab.click("Next hole")
  tab.click("Horn D")
  tab.click("Clockwise")
  wait(1s)
  tab.reload()
  expect progress(tab) == "Hole 2 of 6 · 1 perfect"
  expect tab.is_visible("Horn D binds. It was horn C.")
  expect tab.browser_messages() == []
  tab.click("Next hole")
  tab.close()

  later = open_at("/")
  expect later.is_visible("Which horn made Juniper's hole?")
  finish(later, written("C↺ A↺ D↻ B↻"))
  expect later.texts(css("h2")) == ["Humphrey is free! 5 of 6 were perfect."]
  expect later.texts(css(".twist dl div")) == ["Mirror-image horn 1", "Turned the wrong way 0"]
}
