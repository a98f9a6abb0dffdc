// Keeping an oak in the browser.
import test_tabs { BrowserTab, css, open_tab, wait }
import ./helpers/oaks { finish, sapling_41, two_holes_in }
import ./helpers/page {
  answer, bests_key, choose, fresh_oak, games_key, level, open_at, open_with, progress,
}

with test_tabs

test "a game comes back after a reload in a trial, and after its tab is closed" {
  set_time_limit(120s)
  tab = open_at(sapling_41)
  answer(tab, "D↺")
  tab.click("Next hole")
  tab.click("Horn D")
  tab.click("Clockwise")
  wait(1s)
  tab.reload()
  expect progress(tab) == "Hole 2 of 6 · 1 perfect"
  expect tab.is_visible("Horn D binds. It was horn C.")
  expect tab.browser_messages() == []
  tab.click("Next hole")
  tab.close()

  later = open_at("/")
  expect later.is_visible("Which horn made Juniper's hole?")
  finish(later, "C↺ A↺ D↻ B↻")
  expect later.texts(css("h2")) == ["Humphrey is free! 5 of 6 were perfect."]
  expect later.texts(css(".twist dl div")) == ["Mirror-image horn 1", "Turned the wrong way 0"]
}

// Reloads one of two browsers that have been given the same steps, and compares them.
fn keep_in_step(steady: BrowserTab, reloaded: BrowserTab) {
  if steady.is_visible("Skip") { steady.click("Skip") }
  reloaded.reload()
  expect reloaded.screen() == steady.screen()
}

test "a game that's reloaded at every stage of every hole goes just as one that never is" {
  set_time_limit(240s)
  (level, answers) = each(
    ("sapling", "B↻ C↺ C↻ D↺ D↻ A↺"),
    ("old", "D↻ A↺ C↻ D↺ B↻ D↺"),
    ("ancient", "F↺ E↻ A↺ B↻ C↺ F↻"),
  )

  address = "/?oak=41&level={level}"
  (steady, reloaded) = (open_tab(address, browser: "steady"), open_at(address))
  steady.set_frame_rate(4)
  for round, given in answers.words().list() {
    if round > 0 {
      for tab in [steady, reloaded] { tab.click("Next hole") }
      keep_in_step(steady, reloaded)
    }

    for tab in [steady, reloaded] { choose(tab, given) }
    keep_in_step(steady, reloaded)

    // At the verdict, a horn is only tried for size, and the keys can't answer again.
    for key in ["b", "left"] { reloaded.press(key) }
    keep_in_step(steady, reloaded)
  }

  unscrew = css("button", showing: "Unscrew Humphrey")
  reloaded.click(unscrew)
  wait(3500ms)
  keep_in_step(steady, reloaded)

  for tab in [steady, reloaded] { tab.click(unscrew) }
  wait(5s)
  expect steady.count(css(".families")) == 1 and reloaded.screen() == steady.screen()
  expect reloaded.browser_messages() == []
}

test "an address brings the game back unless it names another oak or level" {
  set_time_limit(120s)
  tab = two_holes_in()
  for (query, opened) in [
    ("?oak=42&level=sapling", "Sapling"),
    ("?oak=42", "Sapling"),
    ("?oak=41&level=old", "Old oak"),
    ("?level=ancient", "Ancient oak"),
  ] {
    tab.visit("/{query}")
    expect level(tab) == opened and progress(tab) == fresh_oak
  }

  for query in ["", "?oak=41", "?level=sapling", "?level=sapling&oak=41", "?oak=-1&level=elm"] {
    tab.visit("/{query}")
    expect level(tab) == "Sapling" and progress(tab) == "Hole 3 of 6 · 2 perfect"
  }

  expect tab.browser_messages() == []
}

test "another oak replaces the kept game at its first answer" {
  set_time_limit(120s)
  tab = two_holes_in()
  tab.visit("/?oak=41&level=old")
  answer(tab, "D↻")
  for address in ["/", "/?oak=41"] {
    tab.visit(address)
    expect level(tab) == "Old oak" and tab.is_visible("A perfect fit, and out it comes!")
  }

  tab.visit(sapling_41)
  expect progress(tab) == fresh_oak
}

test "a reload in the last trial keeps the score, and the game is dropped at its results" {
  set_time_limit(120s)
  tab = open_at(sapling_41)
  answer(tab, "D↺ C↺ C↺ A↺ D↻")
  for button in ["Next hole", "Horn B", "Clockwise"] { tab.click(button) }
  tab.reload()
  expect tab.is_visible("A perfect fit, and out it comes!")
  tab.click("Unscrew Humphrey clockwise")
  wait(5s)
  expect tab.texts(css("h2")) == ["Humphrey is free! 6 of 6 were perfect."]
  expect level(tab) == "Sapling ★6"
  tab.reload()
  expect progress(tab) == fresh_oak and tab.is_disabled("Clockwise")
  expect level(tab) == "Sapling ★6"
}

// A shelf that keeps this game, along with a sapling's ★4 and the sound turned off.
fn saves_keeping(game: Str) -> List<(Text, Text)> {
  [(games_key, `{"kept":` + game + "\}"), four_stars, ("unscrew-the-unicorn/muted", "true")]
}

const four_stars: (Text, Text) = (bests_key, `{"by_level":{"sapling":4}}`)

const old_oak =
  `{"level":"old","number":41,"round":1,"choices":[{"position":3,"turn":"clockwise"}]}`

test "a game that this version kept still opens" {
  tab = open_with(saves_keeping(old_oak), "/")
  expect level(tab) == "Old oak" and progress(tab) == "Hole 2 of 6 · 1 perfect"
}

test "a kept game that's unreadable or impossible is ignored, and nothing else is lost" {
  (sound, spoiled) = each(
    (old_oak, ""),
    (old_oak, "null"),
    ("]}", ""),
    ("old", "elm"),
    ("41", "0"),
    ("clockwise", "sideways"),
    (`"position":3`, `"position":4`),
    (`"round":1`, `"round":2`),
    (`{"position":3,"turn":"clockwise"}`, ""),
  )

  tab = open_with(saves_keeping(old_oak.replace(sound, spoiled)), "/")
  expect level(tab) == "Sapling ★4" and progress(tab) == fresh_oak
  expect tab.attribute("Sound", "aria-pressed") == "false"
  answer(tab, "A↻")
  tab.reload()
  expect tab.is_visible("Next hole") and level(tab) == "Sapling ★4"
}

test "a shelf that this version saved still opens, and a link doesn't take up a game that's past" {
  past =
    `{"level":"sapling","number":41,"round":0,"choices":[{"position":3,"turn":"anticlockwise"}]}`
  shelf = `{"forgotten":3,"past":[` + past + `],"kept":` + old_oak + "\}"
  tab = open_with([(games_key, shelf)], "/")
  expect level(tab) == "Old oak" and progress(tab) == "Hole 2 of 6 · 1 perfect"
  tab.visit(sapling_41)
  expect progress(tab) == fresh_oak

  answer(tab, "D↺")
  verdict = tab.texts(css(".bench"))
  tab.visit("/")
  expect tab.texts(css(".bench")) == verdict and tab.is_visible("A perfect fit, and out it comes!")
}

test "a shelf that's unreadable counts as empty, and the next answer replaces it" {
  tab = open_with([(games_key, `{"past":7}`), four_stars], "/")
  expect level(tab) == "Sapling ★4" and progress(tab) == fresh_oak

  tab.visit(sapling_41)
  answer(tab, "D↺")
  verdict = tab.texts(css(".bench"))
  tab.visit("/")
  expect tab.texts(css(".bench")) == verdict and tab.is_visible("A perfect fit, and out it comes!")
  expect level(tab) == "Sapling ★4"
}

test "a reload asks first only while the browser is refusing to keep the game" {
  set_time_limit(120s)
  has_room_again = each(false, true)
  tab = two_holes_in()
  tab.set_storage_full(true)
  answer(tab, "C↺")
  tab.set_storage_full(not has_room_again)
  tab.click("Next hole")
  tab.reload()
  expect tab.browser_messages().is_empty() == has_room_again
  expect progress(tab)
    == if has_room_again { "Hole 4 of 6 · 3 perfect" } else { "Hole 3 of 6 · 2 perfect" }
}

test "agreeing to a level's button drops the kept game, and declining doesn't" {
  tab = open_at(sapling_41)
  answer(tab, "D↺")
  tab.click("Ancient oak")
  tab.click("Keep playing")
  tab.reload()
  expect tab.address() == sapling_41 and tab.is_visible("Next hole")

  tab.click("Ancient oak")
  tab.click("Start a new oak")
  expect tab.address() == "/?level=ancient"
  tab.reload()
  expect level(tab) == "Ancient oak" and progress(tab) == fresh_oak
  tab.visit(sapling_41)
  expect progress(tab) == fresh_oak and tab.is_disabled("Clockwise")
}

test "a level's button that didn't ask leaves another oak's kept game alone" {
  set_time_limit(120s)
  tab = two_holes_in()
  tab.visit("/?oak=41&level=old")
  tab.click("Sapling")
  expect progress(tab) == fresh_oak
  tab.visit("/")
  expect progress(tab) == "Hole 3 of 6 · 2 perfect"
}

test "each button's new game names its level in the address, survives a reload, and adds no step for Back" {
  set_time_limit(120s)
  (button, name) =
    each(("Play again", "sapling"), ("Next: Old oak", "old"), ("Ancient oak", "ancient"))
  tab = open_at("/?oak=7")
  tab.visit(sapling_41)
  finish(tab, "D↺ C↺ C↺ A↺ D↻ B↻")
  tab.click(button)
  expect tab.address() == "/?level={name}"

  answer(tab, "A↻")
  verdict = tab.screen()
  tab.reload()
  expect tab.screen() == verdict
  tab.back()
  expect tab.address() == "/?oak=7"
}

test "two tabs of one game take turns, and neither can answer a hole again" {
  set_time_limit(120s)
  (first, second) = (open_at(sapling_41), open_at(sapling_41))
  second.click("Horn B")
  answer(first, "D↺")
  second.press("right")
  expect second.is_visible("A perfect fit, and out it comes!")

  second.click("Next hole")
  answer(first, "D↻")
  for tab in [second, first] {
    tab.reload()
    expect progress(tab) == "Hole 2 of 6 · 1 perfect" and tab.browser_messages() == []
    expect tab.is_visible("Horn D binds. It was horn C.")
  }
}

test "going on, finishing or leaving an oak doesn't lose the game that another tab has begun" {
  set_time_limit(120s)
  (answers, buttons) = each(
    ("D↺", ["Next hole"].list()),
    ("D↺", ["Ancient oak", "Start a new oak"].list()),
    ("D↺ C↺ C↺ A↺ D↻ B↻", ["Unscrew Humphrey clockwise"].list()),
  )

  first = open_at(sapling_41)
  answer(first, answers)
  second = open_at("/?oak=41&level=old")
  answer(second, "D↻")
  for button in buttons { first.click(button) }
  wait(5s)
  second.reload()
  expect second.is_visible("A perfect fit, and out it comes!") and second.browser_messages() == []
}

test "a game that another tab has replaced asks before a reload, until its next answer keeps it" {
  set_time_limit(120s)
  answers_again = each(false, true)
  first = two_holes_in()
  answer(open_at("/?oak=41&level=old"), "D↻")
  if answers_again { answer(first, "C↺") }
  first.reload()
  expect first.browser_messages().is_empty() == answers_again
  expect progress(first) == if answers_again { "Hole 3 of 6 · 3 perfect" } else { fresh_oak }
}

test "a game is dropped at its results even if the browser has stopped saving" {
  set_time_limit(120s)
  tab = two_holes_in()
  tab.set_storage_full(true)
  finish(tab, "C↺ A↺ D↻ B↻")
  tab.reload()
  expect progress(tab) == fresh_oak
}
