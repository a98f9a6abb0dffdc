// Keeping a practice in the browser.
import test_tabs { BrowserTab, css, wait }
import ./dice { Dice }
import ./helpers/looking { expect_group }
import ./helpers/page {
  fresh_oak, fresh_practice, level, open_at, open_still, practices_key, progress,
}
import ./helpers/practices { CountingDice, dealt, give, give_all }
import ./words

with test_tabs, Dice = CountingDice {}

test "a reload in a trial shows its verdict, and only the skill's address brings a practice back" {
  set_time_limit(240s)
  tab = open_at("/?practice=twist")
  holes = dealt(:twist)
  give(tab, holes[0], '+')
  for button in ["Skip", "Next hole"] { tab.click(button) }
  give(tab, holes[1], '+')
  wait(1s)
  expect progress(tab) == "Hole 2 of 15 · Step 1 of 3 · Run 1 of 2"
  tab.reload()
  expect tab.is_visible("A perfect fit, and out it comes!")
  expect_group(tab, holes[1], 0.0)

  tab.click("Next hole")
  third = "Hole 3 of 15 · Step 2 of 3 · Run 0 of 2"
  expect progress(tab) == third
  expect_group(tab, holes[2], 0.7)
  tab.reload()
  expect progress(tab) == third
  expect_group(tab, holes[2], 0.7)

  for (query, opened) in [
    ("", fresh_oak),
    ("?practice=juggling", fresh_oak),
    ("?practice=ridges", fresh_practice),
    ("?practice=twist&oak=41&level=old", third),
  ] {
    tab.visit("/{query}")
    expect progress(tab) == opened
    if opened.contains("perfect") { expect level(tab) == "Sapling" }
  }

  expect tab.browser_messages() == []
}

fn reload_unchanged(tab: BrowserTab) {
  before = tab.screen()
  tab.reload()
  expect tab.screen() == before
}

test "a practice can be reloaded at every hole and verdict, and is dropped at its summary" {
  set_time_limit(240s)
  tab = open_still("/?practice=taper")
  holes = dealt(:taper)
  for round, mark in "++-+++++++".bytes {
    if round > 0 {
      tab.click("Next hole")
      reload_unchanged(tab)
    }

    give(tab, holes[round], mark)
    reload_unchanged(tab)
  }

  tab.click("See the summary")
  expect tab.texts(css("h2")) == ["Mastered in 10 holes"]
  tab.reload()
  expect progress(tab) == fresh_practice and tab.browser_messages() == []
}

test "another skill replaces the kept practice at its first answer" {
  set_time_limit(120s)
  tab = open_still("/?practice=twist")
  _ = give_all(tab, dealt(:twist), "+")
  tab.visit("/?practice=ridges")
  _ = give_all(tab, dealt(:ridges), "+")
  tab.visit("/?practice=twist")
  expect progress(tab) == fresh_practice
}

const kept = `{"skill":"twist","seed":41,"round":1,"choices":[{"position":1,"turn":"clockwise"}]}`

test "a practice that this version kept still opens, and a spoiled one is ignored" {
  (sound, spoiled) = each(
    (kept, kept),
    (kept, "null"),
    ("]}", ""),
    ("twist", "juggling"),
    ("41", "-1"),
    (`"position":1`, `"position":2`),
    (`"round":1`, `"round":2`),
  )

  tab = open_still("/")
  tab.store(:local, practices_key, `{"kept":` + kept.replace(sound, spoiled) + "\}")
  tab.visit("/?practice=twist")
  expect progress(tab).starts_with(if spoiled == kept { "Hole 2 of" } else { "Hole 1 of" })
}

test "a reload asks first while a practice has answers that the browser refused to keep" {
  set_time_limit(120s)
  (marks, asks) = each(("", false), ("+", true), ("+++++++", false))
  tab = open_still("/?practice=spacing")
  tab.set_storage_full(true)
  _ = give_all(tab, dealt(:spacing), marks)
  if marks.size == 7 { tab.click("See the summary") }
  tab.reload()
  expect tab.browser_messages().has("Leave site?") == asks
}

test "two tabs of one practice take turns, and neither can answer a hole again" {
  set_time_limit(120s)
  first = open_still("/?practice=ridges")
  holes = dealt(:ridges)
  give(first, holes[0], '+')
  second = open_still("/?practice=ridges")
  second.click("Next hole")
  second.click("Horn {words.letters[holes[1].answer()]}")
  give(first, holes[1], '-')
  second.press("right")
  for tab in [first, second] {
    expect progress(tab) == "Hole 2 of 15 · Step 1 of 3 · Run 0 of 2"
    expect tab.is_visible("That's a miss.")
  }
}

test "going on or leaving doesn't lose the practice that another tab has begun" {
  set_time_limit(120s)
  first = open_still("/?practice=ridges")
  give(first, dealt(:ridges)[0], '+')
  second = open_still("/?practice=twist")
  give(second, dealt(:twist)[0], '+')
  first.click(each("Next hole", "Old oak", "Leave practice"))
  reload_unchanged(second)
  expect second.browser_messages() == []
}
