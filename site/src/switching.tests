// The buttons that start a practice and leave it, and the oak that waits meanwhile.
import test_tabs { BrowserTab, css, wait }
import ./dice { Dice }
import ./helpers/oaks { sapling_41 }
import ./helpers/page {
  answer, fresh_oak, fresh_practice, games_key, keeps_one, level, open_at, open_still,
  practices_key, progress,
}
import ./helpers/practices { CountingDice, complete, dealt, give, give_all, practise }

with test_tabs, Dice = CountingDice {}

fn reach_results(address: Str, answers: Str) -> BrowserTab {
  tab = open_still(address)
  answer(tab, answers, is_still: true)
  tab.click(css("button", showing: "Unscrew Humphrey"))
  tab
}

test "Practise this opens the tip's skill, and leaving starts another oak of that level" {
  set_time_limit(240s)
  (address, answers, tip, skill, (name, label)) = each(
    (sapling_41, "A↺ C↺ C↺ A↺ D↻ B↻", "Ridge counts", "ridges", ("sapling", "Sapling ★5")),
    (sapling_41, "B↻ D↻ C↻ A↺ D↻ B↻", "Mirror images", "twist", ("sapling", "Sapling ★3")),
    (sapling_41, "D↻ C↺ C↺ A↺ D↻ B↻", "The turn", "twist", ("sapling", "Sapling ★5")),
    ("/?oak=41&level=old", "A↻ D↺ C↺ D↺ D↻ D↺", "Taper", "taper", ("old", "Old oak ★5")),
    ("/?oak=1&level=old", "B↻ A↺ B↻ A↺ D↺ C↺", "Spacing", "spacing", ("old", "Old oak ★5")),
  )

  tab = reach_results(address, answers)
  expect tab.has_text(css(".advice"), "{tip} caught you out.")
  tab.click("Practise this")
  expect tab.address() == "/?practice={skill}" and progress(tab) == fresh_practice

  // The verdict describes each horn as in "left-handed, 3 wide ridges, even".
  answer(tab, "A↺", is_still: true)
  horns = tab.texts(css(".horn small"))
  variety = [0, 1, 2, 4].map(i => Set.of(horns.map(horn => Text(horn.split(' ').list()[i]))).size)
  expect variety == match skill {
    "twist" => [2, 1, 1, 1]
    "ridges" => [1, 3, 1, 1]
    "spacing" => [1, 1, 3, 1]
    else => [1, 1, 3, 3]
  }

  tab.click("Leave practice")
  expect tab.address() == "/?level={name}" and level(tab) == label and progress(tab) == fresh_oak
}

test "a perfect game has nothing to practise" {
  set_time_limit(120s)
  tab = reach_results(sapling_41, "D↺ C↺ C↺ A↺ D↻ B↻")
  expect tab.has_text(css(".advice"), "Not one slip.") and not tab.is_visible("Practise this")
}

test "the oak comes back with its hole and answers, after a reload or with no room to keep it" {
  set_time_limit(120s)
  (is_reloaded, is_full) = each((false, false), (true, false), (false, true))
  tab = open_still(sapling_41)
  tab.set_storage_full(is_full)
  answer(tab, "D↺ D↻", is_still: true)
  tab.click("Next hole")
  practise(tab, :spacing)
  expect tab.address() == "/?practice=spacing" and tab.count(css("dialog")) == 0
  _ = give_all(tab, dealt(:spacing), "+-+")
  if is_reloaded { tab.reload() }

  tab.click("Leave practice")
  expect progress(tab) == "Hole 3 of 6 · 1 perfect"
  expect tab.address() == if is_reloaded { "/" } else { sapling_41 }
  answer(tab, "C↺", is_still: true)
  expect progress(tab) == "Hole 3 of 6 · 2 perfect" and tab.browser_messages() == []
  tab.visit("/?practice=spacing")
  expect progress(tab) == fresh_practice
}

test "whole practices change nothing in the oak that waits, wherever it was left" {
  set_time_limit(240s)
  (answers, buttons) = each(
    ("", List<Text>()),
    ("D↺", ["Next hole", "Horn D", "Clockwise"]),
    ("D↺ C↺ C↺ A↻ D↻", ["Next hole", "Horn B", "Clockwise"]),
    ("D↺ C↺ C↺ A↻ D↻ B↻", ["Unscrew Humphrey clockwise"]),
  )

  tab = open_at(sapling_41)
  answer(tab, answers)
  for button in buttons { tab.click(button) }
  kept = tab.stored(:local, games_key)
  practise(tab, :twist)
  tab.set_reduced_motion(true)
  wait(6s)
  give(tab, dealt(:twist)[0], '+')
  practise(tab, :ridges)
  _ = complete(tab, :ridges, "+++++++")
  expect tab.stored(:local, games_key) == kept

  // It's just as a reload would have shown it.
  tab.click("Leave practice")
  returned = tab.screen()
  tab.reload()
  expect tab.address() == sapling_41 and tab.screen() == returned
  expect level(tab) == if answers.words().list().size >= 5 { "Sapling ★5" } else { "Sapling" }
}

test "with no oak left, leaving does what a plain address does" {
  set_time_limit(120s)
  has_kept_game = each(false, true)
  tab = open_still("/?oak=41&level=old")
  if has_kept_game { answer(tab, "D↻", is_still: true) }
  tab.visit("/?practice=twist&oak=7&level=ancient")
  tab.click("Leave practice")
  expect tab.address() == "/" and level(tab) == if has_kept_game { "Old oak" } else { "Sapling" }
  expect tab.is_visible("A perfect fit, and out it comes!") == has_kept_game
}

test "a level's button asks about the waiting oak, and agreeing drops it and the practice" {
  set_time_limit(120s)
  is_reloaded = each(false, true)
  tab = open_still(sapling_41)
  answer(tab, "D↺", is_still: true)
  practise(tab, :ridges)
  give(tab, dealt(:ridges)[0], '+')
  if is_reloaded { tab.reload() }
  (before, kept) = (tab.screen(), tab.stored(:local, games_key))
  for button in ["Old oak", "Keep playing"] { tab.click(button) }
  expect tab.screen() == before and tab.stored(:local, games_key) == kept

  for button in ["Old oak", "Start a new oak"] { tab.click(button) }
  expect tab.address() == "/?level=old" and level(tab) == "Old oak" and progress(tab) == fresh_oak
  tab.visit(sapling_41)
  expect progress(tab) == fresh_oak
  tab.visit("/?practice=ridges")
  expect progress(tab) == fresh_practice
}

test "a practice keeps its picked horn through the guide, and a question about the waiting oak" {
  set_time_limit(120s)
  tab = open_still(sapling_41)
  answer(tab, "D↺", is_still: true)
  practise(tab, :spacing)
  expect tab.texts(css(".speech"))
    == ["Only the gaps between the ridges differ. Are the hole's close, medium or wide?"]
  for button in ["Horn B", "How to play", "Back to the elm", "Old oak"] { tab.click(button) }
  expect tab.is_visible("The answers in the oak that's waiting will be lost.")

  tab.click("Keep playing")
  expect tab.count(css("dialog")) == 0 and progress(tab) == fresh_practice
  expect tab.texts(css(".horn[aria-pressed=true]")) == ["B"]
}

test "a level's button doesn't ask about a practice, or drop a kept game that isn't the one waiting" {
  set_time_limit(120s)
  is_another_kept = each(false, true)
  tab = open_still(if is_another_kept { sapling_41 } else { "/?practice=ridges" })
  if is_another_kept {
    answer(tab, "D↺", is_still: true)
    tab.visit("/?oak=7")
    practise(tab, :ridges)
  }

  give(tab, dealt(:ridges)[0], '+')
  tab.click("Old oak")
  expect level(tab) == "Old oak" and keeps_one(tab, games_key) == is_another_kept
}

test "a reload asks first if the waiting oak isn't kept, in a practice and after it" {
  set_time_limit(120s)
  (is_answered, is_left) = (each(false, true), each(false, true))
  tab = open_still(sapling_41)
  tab.set_storage_full(true)
  answer(tab, "D↺", is_still: true)
  practise(tab, :twist)
  if is_answered { answer(tab, "A↺", is_still: true) }
  if is_left { tab.click("Leave practice") }
  tab.reload()
  expect tab.browser_messages() == ["Leave site?"]
}

test "the waiting oak follows another tab, and the practice is left alone" {
  set_time_limit(120s)
  tab = open_still(sapling_41)
  practise(tab, :twist)
  tab.click("Horn B")
  answer(open_still(sapling_41), "D↺ C↺", is_still: true)
  expect progress(tab) == fresh_practice and tab.is_enabled("Clockwise")
  for button in ["Old oak", "Keep playing", "Leave practice"] { tab.click(button) }
  expect progress(tab) == "Hole 2 of 6 · 2 perfect"
}

test "a button starts a skill afresh, drops only the practice that it leaves, and adds no step for Back" {
  set_time_limit(120s)
  tab = open_still("/?practice=taper")
  give(tab, dealt(:taper)[0], '+')
  tab.visit(sapling_41)
  practise(tab, :taper)
  expect progress(tab) == fresh_practice and keeps_one(tab, practices_key)

  give(tab, dealt(:taper)[0], '-')
  practise(tab, :taper)
  expect progress(tab) == fresh_practice and not keeps_one(tab, practices_key)
  practise(tab, :twist)
  tab.click("Leave practice")
  tab.back()
  expect tab.address() == "/?practice=taper"
}
