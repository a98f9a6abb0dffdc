// How the whole page fits windows of different sizes.
import test_tabs { BrowserTab, css, open_blank_tab, wait }
import ./dice { Dice }
import ./helpers/oaks { finish, open_oak, perfect_answers }
import ./helpers/page { answer, open_still }
import ./helpers/practices { CountingDice, dealt, give }
import ./rules/skill { Skill }

with test_tabs

test "a laptop shows the whole game without scrolling" {
  tab = open_oak(level: each("sapling", "ancient"))
  tab.resize(1366, 700)
  answer(tab, "C↻")
  box = tab.bounding_box(css("main"))
  expect box.y + box.height <= 700.0
}

fn cutaway_width(tab: BrowserTab, width: Int, height: Int) -> F64 {
  tab.resize(width, height)
  tab.bounding_box(css(".oak")).width
}

fn caption_band(tab: BrowserTab) -> F64 {
  tab.bounding_box(css("#cutaway")).height - tab.bounding_box(css(".oak")).height
}

test "at 1280 by 800, an ancient oak's cutaway is as large as a sapling's, over a slim caption" {
  tab = open_oak(level: "ancient")
  expect cutaway_width(tab, 1280, 800) >= cutaway_width(open_oak(), 1280, 800)
  for is_answered in [false, true] {
    if is_answered { answer(tab, "A↻") }
    expect caption_band(tab) < 45.0
  }
}

test "in no window does a harder level have a smaller cutaway, or any level an empty band under it" {
  set_time_limit(120s)
  tabs = ["sapling", "old", "ancient"].map(level => open_oak(level))
  for width in [375, 768, 900, 1024, 1280, 1366, 1920] {
    for height in [600, 800, 1024] {
      widths = tabs.map(tab => cutaway_width(tab, width, height))
      expect widths[0] <= widths[1] <= widths[2]
      for tab in tabs { expect caption_band(tab) < 60.0 }
    }
  }
}

fn is_above_fold(tab: BrowserTab, selector: Str, height: F64) -> Bool {
  boxes = tab.bounding_boxes(css(selector))
  not boxes.is_empty() and boxes.all(box => box.y >= 0.0 and box.y + box.height <= height)
}

test "at 768 by 1024, an ancient oak's turns are in sight without scrolling" {
  tab = open_oak(level: "ancient")
  tab.resize(768, 1024)
  expect is_above_fold(tab, ".turns button", 1024.0)
}

test "a tablet shows the whole game without scrolling, at every level, before a verdict and after" {
  set_time_limit(120s)
  tab = open_oak(level: each("sapling", "old", "ancient"))
  for is_answered in [false, true] {
    if is_answered { answer(tab, "C↻") }
    for (width, height) in [(744, 1024), (768, 1024), (820, 1180), (834, 1194), (1024, 1366)] {
      tab.resize(width, height)
      expect not spills(tab)
      for part in [".meadow", "#cutaway", ".horn", ".panel"] {
        expect is_above_fold(tab, part, F64(height))
      }
    }
  }
}

test "nothing spills off a small phone, from the first hole to the results" {
  set_time_limit(120s)
  tab = open_oak()
  tab.resize(340, 640)
  expect not tab.overflows_horizontally(css("html"))
  expect tab.bounding_box(css(".speech")).y >= tab.bounding_box(css(".meadow")).y
  finish(tab, perfect_answers)
  expect not tab.overflows_horizontally(css("html"))
}

fn spills(tab: BrowserTab) -> Bool { tab.overflows_horizontally(css("html, .panel, dialog")) }

test "on the narrowest phone, nothing spills out of the page or a panel, on any screen" {
  set_time_limit(240s)
  tab = open_oak(level: each("sapling", "ancient"))
  tab.resize(320, 568)
  expect not spills(tab)
  tab.click("How to play")
  expect not spills(tab)
  tab.click("Back to the oak")
  answer(tab, perfect_answers)
  expect not spills(tab)
  tab.click(css("button", showing: "Unscrew Humphrey"))
  wait(5s)
  expect not spills(tab)
}

fn expect_practice_to_fit(tab: BrowserTab) {
  for (width, height) in [(1366, 700), (744, 1024), (834, 1194), (320, 568)] {
    tab.resize(width, height)
    expect not spills(tab) and not tab.overflows_horizontally(css(".elm footer"))
    expect tab.bounding_box(css(".speech")).y >= tab.bounding_box(css(".elm")).y
  }
}

test "a practice fits a laptop, a tablet and a phone, at each step and in its summary"
    with Dice = CountingDice {} {
  set_time_limit(240s)
  skill = each(Skill.twist, Skill.taper)
  tab = open_still("/?practice={skill.name}")
  for round, puzzle in dealt(skill)[..8] {
    if round is 0 | 3 | 5 { expect_practice_to_fit(tab) }
    give(tab, puzzle, if round == 0 { '-' } else { '+' })
    if round == 0 {
      for (width, height) in [(1366, 700), (744, 1024), (834, 1194)] {
        tab.resize(width, height)
        expect is_above_fold(tab, ".elm, #cutaway, .horn, .panel", F64(height))
      }
    }

    tab.click(if round < 7 { "Next hole" } else { "See the summary" })
  }

  expect_practice_to_fit(tab)
}

test "at 1024 by 768, each skill's hole is all in sight, and on a phone nothing spills" {
  set_time_limit(120s)
  tab = open_still("/?practice={Skill.all[each(0..4)].name}")
  tab.resize(1024, 768)
  for part in ["#cutaway", ".horn", ".moves button", ".turns button"] {
    expect is_above_fold(tab, part, 768.0)
  }

  for width in [320, 360] {
    tab.resize(width, 740)
    expect not spills(tab) and not tab.overflows_horizontally(css(".moves, .moves button"))
  }
}

// Each of these windows held the practice, with little to spare, before it had the four buttons.
test "the buttons that turn a horn don't push a practice out of a window" {
  set_time_limit(120s)
  (skill, has_touch, windows) = each(
    ("twist", false, [(390, 845), (600, 1080), (704, 880), (840, 550), (1366, 650)]),
    ("twist", true, [(360, 880), (412, 915), (768, 900), (1024, 645), (1280, 720)]),
    ("taper", false, [(430, 1020), (704, 860), (832, 920), (1024, 700), (1366, 650)]),
    ("taper", true, [(360, 1060), (768, 900), (768, 1024), (1024, 768), (1280, 720)]),
  )

  tab = open_blank_tab()
  if has_touch { tab.add_touch_screen() }
  tab.visit("/?practice={skill}")
  for (width, height) in windows {
    tab.resize(width, height)
    expect is_above_fold(tab, "main", F64(height))
  }
}
