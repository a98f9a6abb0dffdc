import test_tabs { BrowserTab, css, wait }
import ../helpers/oaks { finish, open_oak, perfect_answers, perfect_for, sapling_41 }
import ../helpers/page { answer, bests_key, fresh_oak, level, open_at, progress }
import ../play { Stage }

with test_tabs

test "the progress counts an answer once its verdict is in" {
  tab = open_oak()
  tab.click("Horn B")
  tab.click("Anticlockwise")
  expect tab.texts(css(".progress")) == ["Hole 1 of 6 · 0 perfect"]
  tab.click("Skip")
  tab.click("Next hole")
  answer(tab, "A↺")
  expect tab.texts(css(".progress")) == ["Hole 2 of 6 · 1 perfect"]
}

test "changing level asks first, if there are answers to lose" {
  tab = open_oak()
  tab.click("Ancient oak")
  expect tab.count(css(".horn")) == 6

  // The horn is still trying the hole when the oak is left.
  tab.click("Horn F")
  tab.click("Clockwise")
  tab.click("Old oak")
  tab.click("Keep playing")
  expect tab.count(css(".horn")) == 6
  tab.click("Old oak")
  tab.click("Start a new oak")
  expect tab.count(css(".horn")) == 4 and tab.is_disabled("Clockwise")
  expect tab.texts(css("figcaption")) == ["You see the far wall. The near half has been cut away."]
}

test "the best score for a level is kept, and a worse game in another tab doesn't replace it" {
  set_time_limit(240s)
  (tab, other) = (open_oak(), open_at(sapling_41))
  finish(tab, perfect_answers)
  finish(other, "D↺ C↺ C↺ A↺ D↻ A↺")
  tab.reload()
  expect tab.texts(css(".segmented button")) == ["Sapling ★6", "Old oak", "Ancient oak"]
}

test "a score is kept for its own level" {
  set_time_limit(120s)
  tab = open_oak(level: "old")

  // Horn A made the fourth hole, which is right-handed, and the sixth, which is left-handed.
  answer(tab, "A↻ ".repeat(6))
  expect tab.texts(css(".segmented button")) == ["Sapling", "Old oak ★1", "Ancient oak"]
}

test "the sound stays off once it's been turned off" {
  tab = open_oak()
  expect tab.attribute("Sound", "aria-pressed") == "true"
  tab.click("Sound")
  tab.reload()
  expect tab.attribute("Sound", "aria-pressed") == "false"
}

test "a reload asks first, if there are answers that the browser wouldn't keep" {
  tab = open_oak()
  tab.set_storage_full(true)
  answer(tab, "B↺")
  tab.reload()
  expect tab.browser_messages() == ["Leave site?"]
}

test "changing level asks first while Humphrey is being unscrewed" {
  set_time_limit(120s)
  tab = open_oak()
  answer(tab, perfect_answers)
  tab.click("Unscrew Humphrey anticlockwise")
  tab.click("Old oak")
  expect tab.is_visible("Leave this oak?")
}

test "leaving in an oak's last trial asks first, and only playing on earns the star" {
  set_time_limit(120s)
  is_left = each(true, false)
  tab = open_at(sapling_41)
  answer(tab, "D↺ C↺ C↺ A↺ D↻")
  for button in ["Next hole", "Horn B", "Clockwise", "Old oak"] { tab.click(button) }
  expect tab.is_visible("Leave this oak?") and tab.is_visible("Your answers so far will be lost.")

  tab.click(if is_left { "Start a new oak" } else { "Keep playing" })
  wait(8s)
  expect tab.is_visible("A perfect fit, and out it comes!") == not is_left
  expect tab.texts(css(".segmented button"))[0] == if is_left { "Sapling" } else { "Sapling ★6" }
  if is_left {
    tab.visit(sapling_41)
    expect progress(tab) == fresh_oak and level(tab) == "Sapling"
  }
}

// Plays until the game is at this stage of its last hole.
fn reach(stage: Stage, is_storage_full: Bool) -> BrowserTab {
  tab = open_oak()
  tab.set_storage_full(is_storage_full)
  answer(tab, perfect_for(5))
  tab.click("Next hole")
  tab.click("Horn A")
  if stage == :choosing { return tab }
  tab.click("Anticlockwise")
  if stage == :trying { return tab }
  tab.click("Skip")
  if stage == :judged { return tab }
  tab.click("Unscrew Humphrey anticlockwise")
  if stage == :finished { wait(5s) }
  tab
}

fn asks_before_leaving(tab: BrowserTab, by_reload: Bool) -> Bool {
  if by_reload {
    tab.reload()
    return tab.browser_messages() == ["Leave site?"]
  }

  tab.click("Old oak")
  tab.is_visible("Leave this oak?")
}

test "each way of losing a game asks first at every stage, until its results are shown" {
  set_time_limit(240s)
  (stage, by_reload) = (Stage.all[each(0..Stage.all.size)], each(false, true))

  // A reload only loses a game that the browser refused to keep.
  tab = reach(stage, by_reload)
  expect asks_before_leaving(tab, by_reload) == (stage != :finished)
}

test "nothing asks before the first answer" {
  expect not asks_before_leaving(open_oak(), each(false, true))
}

test "the keyboard can find out what a level's star means" {
  tab = open_oak()
  tab.store(:local, bests_key, `{"by_level":{"sapling":4}}`)
  tab.press("tab")
  expect tab.is_focused(css(".segmented button:first-child"))
  wait(1s)
  expect tab.has_text(css("body"), "Your best")
}

// The left and right ends of each row of the toolbar.
fn rows(tab: BrowserTab) -> List<(F64, F64)> {
  parts = tab.bounding_boxes(css("main > header > *"))
  var found = List<(F64, F64)>()
  for part in parts {
    row = parts.filter(
      other => (other.y + other.height / 2.0).is_near(part.y + part.height / 2.0, 2.0)
    )
    if row[0] != part { continue }
    (some(left), some(right)) =
      (row.map(it => it.x).min(), row.map(it => it.x + it.width).max()) else panic("an empty row")
    found.push((left, right))
  }

  found
}

const three_stars = `{"by_level":{"sapling":4,"old":3,"ancient":2}}`

test "on a small phone, a practice's toolbar has two rows, and its stars and bests fit" {
  tab = open_at("/?practice=taper")
  tab.store(:local, bests_key, three_stars)
  tab.store(:local, "unscrew-the-unicorn/masteries", `{"by_skill":{"taper":15}}`)
  tab.resize(360, 640)
  expect rows(tab).size == 2
  expect not tab.overflows_horizontally(css("html, .segmented, .segmented button"))
  tab.click("Practice")
  best = tab.bounding_box(css(".fewest"))
  expect tab.texts(css(".fewest")) == ["Best: 15 holes"] and best.x + best.width <= 360.0
}

test "at 768 by 1024, the toolbar is one row" {
  tab = open_oak()
  tab.resize(768, 1024)
  expect rows(tab).size == 1
}

test "from 360 wide up, the toolbar has one row or two, and each reaches both of its edges" {
  set_time_limit(120s)
  tab = open_oak()
  tab.store(:local, bests_key, each("\{\}", three_stars))
  for width in [375] + List.filled_by(62, i => 360 + 12 * i) {
    for height in [400, 1024] {
      tab.resize(width, height)
      (bar, found) = (tab.bounding_box(css("main > header")), rows(tab))
      expect 1 <= found.size <= 2
      for (left, right) in found {
        expect left.is_near(bar.x, 1.0) and right.is_near(bar.x + bar.width, 1.0)
      }
    }
  }
}
