// A practice, as it's played on the page.
import test_tabs { BrowserTab, css, wait }
import ./dice { Dice }
import ./helpers/oaks { sapling_41 }
import ./helpers/page { answer, open_at, open_still, progress }
import ./helpers/practices {
  CountingDice, complete, dealt, give, give_all, menu_with, offered, practise,
}

with test_tabs, Dice = CountingDice {}

fn heading(tab: BrowserTab) -> Text { tab.texts(css("h2")).join("") }
fn levels(tab: BrowserTab) -> List<Text> { tab.texts(css(".segmented button")) }

test "an answer counts toward the step and the run only at its verdict" {
  set_time_limit(120s)
  tab = open_at("/?practice=twist")
  holes = dealt(:twist)
  var before = "Step 1 of 3 · Run 0 of 2"
  for round, (mark, after) in [
    ('+', "Step 1 of 3 · Run 1 of 2"),
    ('+', "Step 2 of 3 · Run 0 of 2"),
    ('+', "Step 2 of 3 · Run 1 of 2"),
    ('-', "Step 1 of 3 · Run 0 of 2"),
  ] {
    give(tab, holes[round], u8(mark))
    wait(1s)
    expect progress(tab) == "Hole {round + 1} of 15 · {before}" and tab.count(css(".mark")) == 0
    tab.click("Skip")
    expect progress(tab) == "Hole {round + 1} of 15 · {after}"
    expect tab.texts(css(".mark"))
      == [if mark == '+' { "That's a pass." } else { "That's a miss." }]
    tab.click("Next hole")
    before = after
  }
}

test "Spacing is mastered whatever the turns, which its summary still counts, and earns no star" {
  set_time_limit(120s)
  tab = open_still("/?practice=spacing")
  expect complete(tab, :spacing, "~~~~~~~") == "1122333"
  expect heading(tab) == "Mastered in 7 holes" and tab.count(css(".highest")) == 0
  expect tab.texts(css(".twist .total")) == ["0 of 7 correct"]
  expect tab.texts(css(".twist dl div")) == ["Mirror-image horn 0", "Turned the wrong way 7"]
  expect tab.texts(css(".shape .total")) == ["7 of 7 correct"]
  expect levels(tab) == ["Sapling", "Old oak", "Ancient oak"]
}

test "in Left and right, the fitting horn with the wrong turn is a miss" {
  set_time_limit(120s)
  tab = open_still("/?practice=twist")
  expect give_all(tab, dealt(:twist), "~~~~~~~") == "1111111"
  tab.click("Next hole")
  expect progress(tab) == "Hole 8 of 15 · Step 1 of 3 · Run 0 of 2"
}

test "a miss goes down a step, Practise again starts from nothing, and the fewest holes are kept" {
  set_time_limit(240s)
  tab = open_still("/?practice=ridges")
  expect complete(tab, :ridges, "++++++-+++++") == "112233322333"
  expect heading(tab) == "Mastered in 12 holes"
  expect tab.texts(css(".shape dl div"))
    == ["Wrong spacing 0", "Wrong taper 0", "Wrong ridge count 1"]

  tab.click("Practise again")
  expect complete(tab, :ridges, "+-+++-+++++++") == "1111221122333"
  expect heading(tab) == "Mastered in 13 holes" and offered(tab) == menu_with(:ridges, 12)

  tab.click("Practise again")
  _ = complete(tab, :ridges, "+++++++")
  tab.visit("/")
  expect offered(tab) == menu_with(:ridges, 7)
}

test "a practice ends after 15 different groups, mastered or not" {
  set_time_limit(240s)
  (marks, steps, highest) = each(
    ("--------+++++++", "111111111122333", none),
    ("++++-++-++-++++", "112232232232233", some(3)),
    ("-------------++", "111111111111111", some(1)),
  )

  tab = open_still("/?practice=ridges")
  holes = dealt(:ridges)
  var groups = Set<List<Text>>()
  for round in 0..15 {
    expect give_all(tab, holes[round..], marks[round..=round]) == steps[round..=round]
    groups.add(tab.texts(css(".horn small")).sorted())
    tab.click(if round < 14 { "Next hole" } else { "See the summary" })
  }

  expect offered(tab) == menu_with(:ridges, if highest is none { 15 } else { none })
  expect groups.size == 15 and progress(tab) == "Hole 15 of 15"
  expect heading(tab) == if highest is none { "Mastered in 15 holes" } else { "Not mastered yet" }
  expect tab.texts(css(".highest")).first()
    == highest.map(step => "The highest that you played was step {step}.")
}

// Gives six passes in Ridge count, and is left in the trial of the seventh answer.
fn begin_last_trial(tab: BrowserTab, mark: u8) {
  holes = dealt(:ridges)
  _ = give_all(tab, holes, "++++++")
  tab.click("Next hole")
  tab.set_frame_rate(4)
  tab.set_reduced_motion(false)
  give(tab, holes[6], mark)
  expect tab.is_visible("Skip")
}

test "a best is kept at the last verdict, even one that a reload brings, and not in its trial" {
  set_time_limit(120s)
  is_reloaded = each(false, true)
  tab = open_still("/?practice=ridges")
  begin_last_trial(tab, '+')
  expect offered(tab) == menu_with(:ridges, none)
  if is_reloaded { tab.reload() } else { wait(8s) }
  expect tab.is_visible("See the summary") and offered(tab) == menu_with(:ridges, 7)
}

test "leaving in the last trial keeps the best without asking, unless that answer was a miss" {
  set_time_limit(120s)
  (mark, best) = each(('+', some(7)), ('-', none))
  tab = open_still("/?practice=ridges")
  begin_last_trial(tab, u8(mark))
  tab.click("Leave practice")
  expect tab.count(css("dialog")) == 0 and offered(tab) == menu_with(:ridges, best)
  tab.reload()
  expect tab.browser_messages() == [] and offered(tab) == menu_with(:ridges, best)
}

test "whichever button leaves in the last trial, the best is kept, and only a waiting oak asks" {
  set_time_limit(240s)
  (oak_answers, buttons) = each(
    ("", ["Old oak"].list()),
    ("", ["Practice", "Spacing"].list()),
    ("", ["Practice", "Ridge count"].list()),
    ("D↺", ["Leave practice"].list()),
    ("D↺", ["Sapling", "Start a new oak"].list()),
  )

  tab = open_still(sapling_41)
  answer(tab, oak_answers, is_still: true)
  practise(tab, :ridges)
  begin_last_trial(tab, '+')
  for button in buttons {
    expect not tab.is_visible("See the summary")
    tab.click(button)
  }

  expect progress(tab).starts_with("Hole 1 of") and offered(tab) == menu_with(:ridges, 7)
  tab.reload()
  expect tab.browser_messages() == [] and offered(tab) == menu_with(:ridges, 7)
}
