// A tab that slept while others played. It's in a browser of its own, and waking it hands over
// whatever they have saved.
import test_tabs { BrowserTab, css, open_tab }
import ./dice { Dice }
import ./helpers/oaks { sapling_41, two_holes_in }
import ./helpers/page { answer, games_key, level, open_still, practices_key, progress }
import ./helpers/practices { CountingDice, dealt, give, give_all, practise }

with test_tabs, Dice = CountingDice {}

fn hand_over(from: BrowserTab, to: BrowserTab) {
  for name in Set.of(from.stored_keys(:local) + to.stored_keys(:local)) {
    to.store(:local, name, from.stored(:local, name))
  }
}

// Opens a tab that stays awake, with all that the sleeper had saved.
fn open_beside(sleeper: BrowserTab, address: Str) -> BrowserTab {
  tab = open_still("/?oak=7", browser: "awake")
  hand_over(sleeper, tab)
  tab.visit(address)
  tab
}

fn sleep_at_second_hole() -> BrowserTab {
  tab = open_still(sapling_41)
  answer(tab, "D↺", is_still: true)
  tab.click("Next hole")
  tab
}

const unscrew = "Unscrew Humphrey clockwise"

test "a woken tab catches up with a game that was finished or replaced, and leaves the newer one" {
  set_time_limit(240s)
  (answers, button, reached) = each(
    ("A↺ A↺ B↺ A↻ A↻", unscrew, "Hole 6 of 6 · 1 perfect"),
    ("A↺ A↺", "Next hole", "Hole 4 of 6 · 1 perfect"),
  )

  sleeper = sleep_at_second_hole()
  other = open_beside(sleeper, "/")
  answer(other, answers, is_still: true)
  other.click(button)
  other.visit("/?oak=41&level=old")
  answer(other, "D↻ D↺ C↺", is_still: true)
  other.click("Next hole")

  hand_over(other, sleeper)
  expect progress(sleeper) == reached and sleeper.is_visible("Clockwise") == (button != unscrew)
  if button == unscrew {
    sleeper.click(unscrew)
    expect sleeper.texts(css("h2")) == ["Humphrey is free! 1 of 6 were perfect."]
  }

  sleeper.visit("/")
  expect level(sleeper) == "Old oak" and progress(sleeper) == "Hole 4 of 6 · 3 perfect"
}

test "a woken tab catches up with a practice that has had its summary" {
  set_time_limit(120s)
  sleeper = open_still("/?practice=ridges")
  holes = dealt(:ridges)
  give(sleeper, holes[0], '+')
  sleeper.click("Next hole")
  other = open_beside(sleeper, "/?practice=ridges")
  _ = give_all(other, holes[1..], "++++++")
  other.click("See the summary")

  hand_over(other, sleeper)
  expect progress(sleeper).starts_with("Hole 7 of 15") and not sleeper.is_visible("Clockwise")
  sleeper.click("See the summary")
  expect sleeper.texts(css("h2")) == ["Mastered in 7 holes"]
}

fn click_all(tab: BrowserTab, buttons: [Str]) {
  for button in buttons { tab.click(button) }
}

// How another tab stops playing what the sleeper has open.
type Ending = finishes | replaces | leaves

test "however its oak ended, a woken tab shows what one that never slept does, and spares the next" {
  set_time_limit(240s)
  (holes_before, ending) = (each(0, 1), Ending.all[each(0..Ending.all.size)])
  sleeper = open_still(sapling_41)
  if holes_before == 1 { answer(sleeper, "D↺", is_still: true) }
  (other, witness) = (open_beside(sleeper, sapling_41), open_still(sapling_41, browser: "awake"))
  if holes_before == 0 { answer(other, "D↺", is_still: true) }
  other.click("Next hole")
  answer(other, if ending == :finishes { "A↺ A↺ B↺ A↻ A↻" } else { "A↺ A↺" }, is_still: true)
  match ending {
    :finishes => other.click(unscrew)
    :leaves => click_all(other, ["Old oak", "Start a new oak"])
    :replaces => {
      other.visit("/?oak=42")
      answer(other, "A↺", is_still: true)
    }
  }

  // This game begins as the last one did, and is another game all the same.
  other.visit(sapling_41)
  answer(other, "D↺", is_still: true)
  newer = other.screen()

  hand_over(other, sleeper)
  expect sleeper.screen() == witness.screen() and not sleeper.is_visible("Clockwise")
  sleeper.click(if ending == :finishes { unscrew } else { "Next hole" })
  sleeper.visit(sapling_41)
  expect sleeper.screen() == newer
}

test "however its practice ended, a woken tab shows what one that never slept does, and spares the next" {
  set_time_limit(240s)
  ending = Ending.all[each(0..Ending.all.size)]
  sleeper = open_still("/?practice=ridges")
  holes = dealt(:ridges)
  give(sleeper, holes[0], '+')
  other = open_beside(sleeper, "/?practice=ridges")
  witness = open_still("/?practice=ridges", browser: "awake")
  other.click("Next hole")
  _ = give_all(other, holes[1..], if ending == :finishes { "++++++" } else { "-+" })
  match ending {
    :finishes => click_all(other, ["See the summary", "Practise again"])
    :leaves => practise(other, :ridges)
    :replaces => other.visit("/?practice=twist")
  }

  answer(other, "A↺", is_still: true)
  newer = other.screen()

  hand_over(other, sleeper)
  expect sleeper.screen() == witness.screen() and not sleeper.is_visible("Clockwise")
  click_all(sleeper, [
    if ending == :finishes { "See the summary" } else { "Next hole" },
    "Leave practice",
  ])
  sleeper.visit(other.address())
  expect sleeper.screen() == newer
}

// In these two, it's given no word of what was saved, and finds out at its next press.
test "a tab that slept while another played on undoes none of its answers" {
  set_time_limit(120s)
  is_at_verdict = each(false, true)
  further = two_holes_in().stored(:local, games_key)
  tab = open_tab(sapling_41, browser: "asleep")
  if is_at_verdict { answer(tab, "D↺") } else { tab.click("Horn B") }
  tab.store(:local, games_key, further, is_heard: false)

  tab.click(if is_at_verdict { "Next hole" } else { "Clockwise" })
  expect progress(tab) == "Hole 3 of 6 · 2 perfect" and tab.stored(:local, games_key) == further
}

test "a tab that slept while another practised on undoes none of its answers" {
  set_time_limit(120s)
  awake = open_still("/?practice=ridges")
  holes = dealt(:ridges)
  give(awake, holes[0], '+')
  asleep = open_still("/", browser: "asleep")
  asleep.store(:local, practices_key, awake.stored(:local, practices_key))
  asleep.visit("/?practice=ridges")

  awake.click("Next hole")
  give(awake, holes[1], '+')
  further = awake.stored(:local, practices_key)
  asleep.store(:local, practices_key, further, is_heard: false)
  asleep.click("Next hole")
  expect progress(asleep) == progress(awake) and asleep.stored(:local, practices_key) == further
}
