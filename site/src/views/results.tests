import test_tabs { BrowserTab, css, open_tab, wait }
import ../dice { Dice }
import ../helpers/looking { hole_on_screen }
import ../helpers/oaks { finish, open_oak, perfect_answers, perfect_for, sapling_41 }
import ../helpers/page { answer, level, open_at, open_still }
import ../helpers/practices { CountingDice, complete }
import ../rules/game { Game }

with test_tabs

// Holes 1 and 6 are perfect. Hole 2 has the mirror image, and 3 the right horn with the wrong turn.
// Hole 4 has the wrong spacing and count, and 5 the wrong hand and the wrong shape.
const mixed_answers = "B↺ A↻ D↻ B↻ C↻ A↺"

test "the results count each kind of mistake, and keep twist apart from shape" {
  set_time_limit(120s)
  tab = open_oak()
  finish(tab, mixed_answers)
  expect tab.texts(css("h2")) == ["Humphrey is free! 2 of 6 were perfect."]
  expect tab.texts(css(".segmented button"))[0] == "Sapling ★2"
  expect tab.texts(css(".twist h3")) == ["Left and right"]
  expect tab.texts(css(".twist .total")) == ["3 of 6 correct"]
  expect tab.texts(css(".twist dl div")) == ["Mirror-image horn 2", "Turned the wrong way 1"]
  expect tab.texts(css(".shape h3")) == ["Spacing, taper and ridges"]
  expect tab.texts(css(".shape .total")) == ["4 of 6 correct"]
  expect tab.texts(css(".shape dl div"))
    == ["Wrong spacing 2", "Wrong taper 1", "Wrong ridge count 2"]
  expect tab.texts(css(".marks")) == [
    "✓ Twist ✓ Shape", "✗ Twist ✓ Shape", "✗ Twist ✓ Shape", "✓ Twist ✗ Shape", "✗ Twist ✗ Shape",
    "✓ Twist ✓ Shape",
  ]
  expect tab.has_text(css(".advice"), "Mirror images caught you out.")

  tab.click("Replay Thistle's hole")
  tab.click("Skip")
  expect tab.has_text(css("figcaption"), "Horn B binds")
}

test "a mirror image is one mistake of twist, whichever turn came with it" {
  set_time_limit(120s)
  tab = open_at(sapling_41)
  finish(tab, each("B↻ D↻ C↻ A↺ D↻ B↻", "B↺ D↺ C↻ A↺ D↻ B↻"))
  expect tab.texts(css("h2")) == ["Humphrey is free! 3 of 6 were perfect."]
  expect tab.texts(css(".twist .total")) == ["3 of 6 correct"]
  expect tab.texts(css(".twist dl div")) == ["Mirror-image horn 2", "Turned the wrong way 1"]
  expect tab.has_text(css(".advice"), "Mirror images caught you out.")
}

test "a wrong horn of the hole's hand can still be turned the wrong way" {
  set_time_limit(120s)
  tab = open_at(sapling_41)
  finish(tab, "A↻ C↺ C↺ A↺ D↻ B↻")
  expect tab.texts(css(".twist dl div")) == ["Mirror-image horn 0", "Turned the wrong way 1"]
}

test "mistakes of shape that tie are advised on by ridge count, then taper, then spacing" {
  set_time_limit(120s)
  (address, answers, (spacing, taper, ridges), tip) = each(
    (sapling_41, "A↺ C↺ C↺ A↺ D↻ B↻", (1, 1, 1), "Ridge counts"),
    ("/?oak=41&level=old", "A↻ D↺ C↺ D↺ D↻ D↺", (1, 1, 0), "Taper"),
    ("/?oak=1&level=old", "B↻ A↺ B↻ A↺ D↺ C↺", (1, 0, 0), "Spacing"),
  )

  tab = open_at(address)
  finish(tab, answers)
  expect tab.texts(css(".shape dl div"))
    == ["Wrong spacing {spacing}", "Wrong taper {taper}", "Wrong ridge count {ridges}"]
  expect tab.has_text(css(".advice"), "{tip} caught you out.")
}

test "a replay tries the horn that was picked in its own hole, and turns it the way that was said" {
  set_time_limit(120s)
  tab = open_oak()
  finish(tab, mixed_answers)
  replays = [
    ("Clover", "Horn B fits, and unscrews anticlockwise."),
    ("Bramble", "Horn A binds where it's red. Its gold should follow the dots."),
    ("Juniper", "Horn D fits, but that turn only drives it deeper."),
    ("Thistle", "Horn B binds where it's red. Its gold should follow the dots."),
    ("Marigold", "Horn C binds where it's red. Its gold should follow the dots."),
    ("Humphrey", "Horn A fits, and unscrews anticlockwise."),
  ]

  for round, (unicorn, caption) in replays {
    tab.click("Replay {unicorn}'s hole")
    tab.click("Skip")
    expect tab.texts(css("figcaption")) == [caption]
    expect hole_on_screen(tab) == Game(:sapling, 3).card.puzzles[round].hole
  }

  expect tab.texts(css("h2")) == ["Humphrey is free! 2 of 6 were perfect."]
}

test "Humphrey is unscrewed the true way, whatever was answered, before the results are shown" {
  set_time_limit(120s)
  tab = open_oak()
  answer(tab, "{perfect_for(5)} C↻")
  tab.click("Unscrew Humphrey anticlockwise")
  wait(2s)
  expect tab.count(css(".families")) == 0 and tab.is_disabled("Unscrew Humphrey anticlockwise")
  wait(3s)
  expect tab.count(css(".families")) == 1
}

test "a finished oak can be shared, and the next one starts from nothing" {
  set_time_limit(120s)
  tab = open_oak()
  finish(tab, perfect_answers)
  tab.click("Share this oak")
  expect (tab.copied() else "").ends_with("/?oak=3&level=sapling")

  tab.click("Next: Old oak")
  wait(5s)
  expect tab.texts(css(".progress")) == ["Hole 1 of 6 · 0 perfect"]
  expect tab.texts(css(".segmented [aria-pressed=true]")) == ["Old oak"]
  expect tab.is_visible("Which horn made Clover's hole?")
}

test "the results' main button is the next level's, and after an ancient oak it's Play again" {
  set_time_limit(120s)
  (name, answers, score, starred, next) = each(
    ("old", "D↻ D↺ C↺ D↺ D↻ D↺", 6, "Old oak ★6", [Text("Next: Ancient oak")].list()),
    ("ancient", "A↺ A↺ A↺ A↺ A↺ A↺", 0, "Ancient oak ★0", List<Text>()),
  )

  tab = open_at("/?oak=41&level={name}")
  finish(tab, answers)
  expect tab.texts(css("h2")) == ["Humphrey is free! {score} of 6 were perfect."]
  expect level(tab) == starred
  expect tab.texts(css(".bench footer button")) == ["Share this oak", "Play again"] + next
  expect tab.texts(css(".bench .primary")) == [next.first() else "Play again"]
}

// Guesses its way through an oak, and returns the hole that each verdict names.
fn holes_named(tab: BrowserTab) -> List<Text> {
  var named = List<Text>()
  for round in 0..6 {
    if round > 0 { tab.click("Next hole") }
    answer(tab, "A↻")
    named.append(tab.texts(css(".fitting")))
  }

  named
}

test "a link is to the oak that was just played, and not to the one in the address" {
  set_time_limit(240s)
  tab = open_oak()
  tab.click("Ancient oak")
  played = holes_named(tab)
  tab.click(css("button", showing: "Unscrew Humphrey"))
  wait(5s)
  tab.click("Share this oak")

  (_, some(query)) = (tab.copied() else "").cut('?') else panic("no link was copied")
  friend = open_tab("/?{query}", browser: "friend")
  friend.set_frame_rate(4)
  expect played.size == 6 and holes_named(friend) == played
}

test "on a phone, the tick for a hole's shape isn't left beside the word Twist" {
  set_time_limit(120s)
  tab = open_oak()
  tab.resize(375, 667)
  finish(tab, mixed_answers)

  // Bramble's marks are "✗ Twist" and "✓ Shape".
  marks = tab.bounding_boxes(css("li:nth-child(2) .marks span"))
  expect marks[1].height == marks[0].height
}

test "at every width, each mark is on one line with its word, inside its own hole's button" {
  set_time_limit(120s)
  tab = open_oak()
  finish(tab, mixed_answers)
  for width in 320..=1400 by 30 {
    tab.resize(width, 700)
    buttons = tab.bounding_boxes(css("li button"))
    marks = tab.bounding_boxes(css(".marks span"))
    expect marks.size == 12
    for i, mark in marks {
      button = buttons[i / 2]
      expect mark.height < 22.0
      expect button.x <= mark.x and mark.x + mark.width <= button.x + button.width
    }
  }
}

fn expect_level_totals(tab: BrowserTab) {
  for width in [320, 360, 412, 768, 840, 900, 1024, 1180, 1366] {
    tab.resize(width, 768)
    totals = tab.bounding_boxes(css(".total strong"))
    expect totals.size == 2 and totals[0].y == totals[1].y
  }
}

test "the results' two totals are level, though one heading wraps" {
  set_time_limit(120s)
  tab = open_oak()
  finish(tab, mixed_answers)
  expect_level_totals(tab)
}

test "a summary's two totals are level, though one heading wraps" with Dice = CountingDice {} {
  set_time_limit(120s)
  tab = open_still("/?practice=twist")
  _ = complete(tab, :twist, "+++++++")
  expect_level_totals(tab)
}

// What a screen reader says of an element: its name, and then its description.
fn spoken(tab: BrowserTab, target: Str) -> Text {
  id = tab.attribute(target, "aria-describedby") else return tab.name_of(target)
  "{tab.name_of(target)} {tab.texts(css("#{id}")).join(" ")}"
}

test "a screen reader is told each horn's description, and each hole's marks" {
  set_time_limit(120s)
  tab = open_oak()
  answer(tab, mixed_answers)
  for i, description in tab.texts(css(".horn small")) {
    expect spoken(tab, css(".horn:nth-child({i + 1})")) == "Horn {words.letters[i]} {description}"
  }

  tab.click(css("button", showing: "Unscrew Humphrey"))
  wait(5s)
  for i, marks in tab.texts(css(".marks")) {
    expect spoken(tab, css("li:nth-child({i + 1}) button"))
      == "Replay {words.unicorns[i]}'s hole {marks}"
  }
}
