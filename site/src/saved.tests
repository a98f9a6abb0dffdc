import test_tabs { BrowserTab, css, open_tab, wait }
import ./playing { answer, finish, open_at, sapling_41, written }

with test_tabs

fn progress(tab: BrowserTab) -> Text { tab.texts(css(".progress")).join("") }

test "a game comes back after a reload in a trial, and after its tab is closed" {
  set_time_limit(120s)
  tab = open_at(sapling_41)
  answer(tab, "D", "Anticlockwise")
  tab.click("Next hole")
  tab.click("Horn D")
  tab.click("Clockwise")
  wait(1s)
  tab.reload()
  expect progress(tab) == "Hole 2 of 6 · 1 perfect"
  expect tab.is_visible("Horn D binds. It was horn C.")
  expect tab.browser_messages() == []
  tab.click("Next hole")
  tab.close()

  later = open_at("/")
  expect later.is_visible("Which horn made Juniper's hole?")
  finish(later, written("C↺ A↺ D↻ B↻"))
  expect later.texts(css("h2")) == ["Humphrey is free! 5 of 6 were perfect."]
  expect later.texts(css(".twist dl div")) == ["Mirror-image horn 1", "Turned the wrong way 0"]
}

// Gives each step to two browsers, and reloads one of them after it.
fn keep_in_step(steady: BrowserTab, reloaded: BrowserTab, buttons: [Text]) {
  for button in buttons {
    steady.click(button)
    reloaded.click(button)
  }

  if steady.is_visible("Skip") { steady.click("Skip") }
  reloaded.reload()
  expect reloaded.screen() == steady.screen()
}

test "a game that's reloaded at every stage of every hole goes just as one that never is" {
  set_time_limit(240s)
  (level, answers) = each(
    ("sapling", "B↻ C↺ C↻ D↺ D↻ A↺"),
    ("old", "D↻ A↺ C↻ D↺ B↻ D↺"),
    ("ancient", "F↺ E↻ A↺ B↻ C↺ F↻"),
  )

  address = "/?oak=41&level={level}"
  (steady, reloaded) = (open_tab(address, browser: "steady"), open_at(address))
  steady.set_frame_rate(4)
  for round, (letter, turn) in written(answers) {
    if round > 0 { keep_in_step(steady, reloaded, ["Next hole"]) }
    keep_in_step(steady, reloaded, ["Horn {letter}", turn])

    // At the verdict, a horn is only tried for size, and the keys can't answer again.
    for key in ["b", "left"] { reloaded.press(key) }
    keep_in_step(steady, reloaded, [])
  }

  unscrew = css("button", showing: "Unscrew Humphrey")
  reloaded.click(unscrew)
  wait(3500ms)
  keep_in_step(steady, reloaded, [])

  for tab in [steady, reloaded] { tab.click(unscrew) }
  wait(5s)
  expect steady.count(css(".families")) == 1 and reloaded.screen() == steady.screen()
}
