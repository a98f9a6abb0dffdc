import test_tabs { BrowserTab, TestColor, css, wait }
import ../dice { Dice }
import ../helpers/eye { Sighting }
import ../helpers/looking { Place, look_at }
import ../helpers/oaks { open_oak, sapling_41 }
import ../helpers/page { answer, open_at, open_still }
import ../helpers/practices { CountingDice, dealt, give }
import ../rules/horn { Horn, Turn }
import ../rules/pose { Pose }

with test_tabs

// The color at a point of the meadow, which is 720 wide.
fn actors_color(tab: BrowserTab, x: F64, y: F64) -> TestColor {
  scale = tab.bounding_box(css(".actors")).width / 720.0
  tab.color_at(css(".actors"), x * scale, y * scale)
}

// What's in the hole that is at this point.
fn filling(tab: BrowserTab, x: F64, y: F64) -> Text {
  color = actors_color(tab, x, y)
  if color.r > 240 { "flower" } else if color.r > 160 { "cork" } else { "nothing" }
}

test "a hole blooms or is corked, but not before its verdict" {
  tab = open_oak()
  tab.click("Horn B")
  tab.click("Anticlockwise")
  expect filling(tab, 560.0, 146.0) == "nothing"
  tab.click("Skip")
  tab.click("Next hole")
  answer(tab, "C↻")
  expect filling(tab, 560.0, 146.0) == "flower"
  expect filling(tab, 616.0, 168.0) == "cork"
  expect filling(tab, 574.0, 200.0) == "nothing"
  expect tab.texts(css(".speech"))
    == ["Tighter? Please get that out of your system before my turn."]
}

fn has_clover_a_horn(tab: BrowserTab) -> Bool {
  List
    .filled_by(16, i => actors_color(tab, 69.0 + F64(i) / 2.0, 192.0))
    .any(color => color.a == 255)
}

test "a unicorn's horn would give her hole away, so she doesn't wear it until the verdict" {
  tab = open_oak()
  tab.click("Horn B")
  tab.click("Anticlockwise")
  expect not has_clover_a_horn(tab)
  tab.click("Skip")
  tab.click("Next hole")
  expect has_clover_a_horn(tab)
}

test "Clover gets her horn back for a perfect answer, and for no other" {
  (given, is_perfect) = each(("B↻", false), ("B↺", false), ("A↻", false), ("D↺", true))
  tab = open_at(sapling_41)
  answer(tab, given)
  expect has_clover_a_horn(tab) == is_perfect
  tab.click("Next hole")
  expect has_clover_a_horn(tab) == is_perfect
}

// Where each of the five stands, and her size.
const herd = [
  (44.0, 250.0, 0.339),
  (112.0, 228.0, 0.3),
  (98.0, 296.0, 0.421),
  (182.0, 250.0, 0.339),
  (200.0, 310.0, 0.446),
]

// The color at a point of a unicorn's head, from its middle, in a meadow that's standing still.
fn head_color(tab: BrowserTab, unicorn: Int, forward: F64, down: F64) -> TestColor {
  (x, y, size) = herd[unicorn]
  bow = 0.08 + 0.08 * (2.0 * F64(unicorn)).sin()
  (cos, sin) = ((1.13 * bow).cos(), (1.13 * bow).sin())
  actors_color(
    tab,
    x + size * (54.0 + 26.0 * bow + forward * cos - down * sin),
    y + size * (-118.0 + 26.0 * bow + forward * sin + down * cos),
  )
}

// A smile closes her eye, which leaves her coat where its middle was.
fn expect_rejoicing(tab: BrowserTab, expected: [Bool]) {
  expect List.filled_by(5, i => head_color(tab, i, 17.0, -36.0).a == 255) == expected
  expect List.filled_by(5, i => head_color(tab, i, 8.0, 1.5).r > 160) == expected
}

test "just those whose answers were perfect have horns and smiles, until Humphrey is free" {
  set_time_limit(120s)
  (answers, perfect) = each(
    ("D↺ D↺ C↺ A↻ D↻ B↻", [true, false, true, false, true]),
    ("A↺ C↺ C↻ A↺ A↺ A↺", [false, true, false, true, false]),
  )

  tab = open_at(sapling_41)
  tab.set_reduced_motion(true)
  tab.reload()
  for round, given in answers.words().list() {
    if round > 0 { tab.click("Next hole") }
    expect_rejoicing(tab, List.filled_by(5, i => i < round and perfect[i]))
    answer(tab, given, is_still: true)
    expect_rejoicing(tab, List.filled_by(5, i => i <= round and perfect[i]))
  }

  tab.reload()
  expect_rejoicing(tab, perfect)
  tab.click("Unscrew Humphrey clockwise")
  expect_rejoicing(tab, [true; 5])
  tab.click("Play again")
  expect_rejoicing(tab, [false; 5])
}

test "the others get their horns as Humphrey pops out, and not as he starts to turn" {
  set_time_limit(120s)
  tab = open_at(sapling_41)
  answer(tab, "B↻ C↺ C↺ A↺ D↻ B↻")
  tab.click("Unscrew Humphrey clockwise")
  wait(2500ms)
  expect not has_clover_a_horn(tab)
  wait(1s)
  expect has_clover_a_horn(tab)
}

// Humphrey's horn in a sapling and an old oak, and the way that it comes out.
const endings: List<(Text, Horn, Turn)> = [
  ("sapling", Horn { hand: :right, ridges: 4, spacing: :wide, taper: :stout }, :anticlockwise),
  ("old", Horn { hand: :left, ridges: 2, spacing: :wide, taper: :stout }, :clockwise),
]

// Every answer is the same guess, which is the wrong horn and the wrong turn for Humphrey.
fn reach_ending(level: Str, way_out: Turn) -> BrowserTab {
  tab = open_oak(level)
  answer(tab, (if way_out == :clockwise { "B↺ " } else { "B↻ " }).repeat(6))
  tab
}

// How far across the meadow the base of his horn is, as he backs out.
fn brow_at(seconds: F64) -> F64 { 503.0 - 43.0 * (seconds / 3.0).powi(2) }

fn spinning_horn(tab: BrowserTab, seconds: F64) -> Sighting {
  place = Place { canvas: ".actors", x: 2.0 * brow_at(seconds) + 60.0, y: 440.0, scale: 1.0 }
  look_at(tab, place) else panic("his horn isn't there")
}

test "Humphrey's horn and its arrow both turn the way that the button names" {
  set_time_limit(240s)
  (level, horn, way_out) = endings[each(0, 1)]
  tab = reach_ending(level, way_out)
  tab.set_frame_rate(10)
  tab.click("Unscrew Humphrey {way_out.name}")
  wait(2800ms)
  earlier = spinning_horn(tab, 2.8)
  wait(100ms)
  later = spinning_horn(tab, 2.9)
  expect earlier.horn == horn and later.horn == horn

  // By now it makes a quarter of a turn in each frame.
  turned = (later.spin - earlier.spin).floor_mod(1.0)
  expect turned.is_near(if way_out == :clockwise { 0.25 } else { 0.75 }, 0.05)

  // As in the cutaway, the arrow for clockwise comes over the top toward the viewer.
  (above, below) = (220.0 - 37.4, 220.0 + 37.4)
  is_arrow = [above, below].map(y => {
    actors_color(tab, brow_at(2.9) - 202.6, y) == TestColor { r: 255, g: 207, b: 90, a: 255 }
  })

  expect is_arrow == [way_out == :clockwise, way_out == :anticlockwise]
}

test "once he's free, Humphrey wears the horn that made his hole" {
  set_time_limit(120s)
  (level, horn, way_out) = endings[1]
  tab = reach_ending(level, way_out)

  // With less motion, he's at once in his last pose, and stays there.
  tab.set_reduced_motion(true)
  tab.click("Unscrew Humphrey {way_out.name}")
  place = Place { canvas: ".actors", x: 840.2, y: 260.1, scale: 1.0, pose: Pose { heading: 73.9 } }
  expect look_at(tab, place)?.horn == horn
}

test "the progress is on the meadow, clear of what Humphrey says" {
  tab = open_oak()
  for width in [320, 360, 375, 540, 768, 900, 1280] {
    tab.resize(width, 800)
    progress = tab.bounding_box(css(".progress"))
    expect progress.overlaps(tab.bounding_box(css(".meadow")))
    expect not progress.overlaps(tab.bounding_box(css(".speech")))
  }
}

// The rungs of the elm's ladder that have a squirrel on them.
fn perches(tab: BrowserTab) -> List<Int> {
  List.filled_by(8, rung => rung).filter(rung => {
    actors_color(tab, 593.0, 240.0 - 28.0 * F64(rung))
      == TestColor { r: 232, g: 112, b: 42, a: 255 }
  })
}

test "the squirrel climbs and falls with each verdict, and Humphrey says why"
    with Dice = CountingDice {} {
  set_time_limit(120s)
  tab = open_still("/?practice=ridges")
  holes = dealt(:ridges)
  expect perches(tab) == [0] and tab.has_text(css(".speech"), "Count the ridges")
  for round, (mark, rung, remark) in [
    ("+", 1, "A pass!"),
    ("-", 0, "A miss."),
    ("~", 1, "That was the wrong turn, but"),
    ("+", 2, "Up a step!"),
    ("+", 3, "A pass!"),
    ("+", 4, "Up a step!"),
    ("+", 5, "A pass!"),
    ("-", 2, "Down a step."),
    ("+", 3, "A pass!"),
    ("+", 4, "Up a step!"),
    ("+", 5, "A pass!"),
    ("+", 6, "A pass!"),
    ("+", 7, "Mastered!"),
  ] {
    if round > 0 { tab.click("Next hole") }
    give(tab, holes[round], mark[0])
    expect perches(tab) == [rung] and tab.has_text(css(".speech"), remark)
    expect tab.is_visible("Leave practice")
    expect not words.unicorns[..5].any(name => tab.screen().contains(name))
  }
}

test "neither the squirrel nor Humphrey gives a verdict away" with Dice = CountingDice {} {
  tab = open_at("/?practice=twist")
  hint = tab.texts(css(".speech"))
  give(tab, dealt(:twist)[0], '+')
  wait(1s)
  expect perches(tab) == [0] and tab.texts(css(".speech")) == hint
  tab.click("Skip")
  expect perches(tab) == [1] and tab.texts(css(".speech")) != hint
}

test "at steps 1 and 2 of left and right, Humphrey says to lay the horn along the hole first"
    with Dice = CountingDice {} {
  set_time_limit(120s)
  tab = open_still("/?practice=twist")
  for round, hole in dealt(:twist)[..5] {
    expect tab.has_text(css(".speech"), "Lay the horn along the hole first.") == (round < 4)
    if round is 0 | 2 {
      for width in [320, 360, 500, 520, 704, 768, 840, 900, 1024, 1366] {
        tab.resize(width, 900)
        expect tab.bounding_box(css(".speech")).y >= tab.bounding_box(css(".elm")).y
      }
    }

    give(tab, hole, '+')
    tab.click("Next hole")
  }
}
