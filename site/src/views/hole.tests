import test_tabs { BrowserTab, TestColor, css, wait }
import ../dice { Dice }
import ../helpers/looking { in_cutaway, look_at }
import ../helpers/oaks { open_oak, perfect_for }
import ../helpers/page { answer, open_still }
import ../helpers/practices { CountingDice, dealt, give }
import ../rules/horn { Horn }

with test_tabs

// The color at a depth into the hole, and a distance below its axis.
fn color(tab: BrowserTab, layer: Str, depth: F64, below: F64) -> TestColor {
  box = tab.bounding_box(css(layer))
  pixels = box.width / 225.0
  tab.color_at(css(layer), (88.0 + depth) * pixels, box.height / 2.0 + below * pixels)
}

fn caption(tab: BrowserTab) -> Text { tab.texts(css("figcaption")).join("") }

fn shows_red(tab: BrowserTab) -> Bool {
  List
    .filled_by(30, i => color(tab, ".overlay", 2.0 * F64(i), F64(i % 3) * 3.0))
    .any(found => found.r > 150 and found.r > 2 * found.g)
}

test "the cutaway shows this round's hole, with its gold in the right grooves" {
  tab = open_oak()

  // Clover's four ridges are 11 apart, so on the far wall the gold comes round every 44.
  is_gold = [6.5, 17.5, 28.5, 39.5, 50.5, 61.5].map(depth => {
    found = color(tab, ".oak", depth - 1.0, 1.5)
    found.g > 2 * found.b + 15
  })

  expect is_gold == [true, false, false, false, true, false]

  // Bramble's hole is stout, and has no wood where Clover's slender one has.
  expect color(tab, ".oak", 90.0, -6.0).r > 170
  answer(tab, "B↻")
  tab.click("Next hole")
  expect color(tab, ".oak", 90.0, -6.0).r < 120
}

test "the verdict waits for the horn to go in and come out" {
  tab = open_oak()
  tab.click("Horn B")
  tab.click("Anticlockwise")
  wait(3s)
  expect caption(tab) == "Horn B tries to screw in…" and tab.is_disabled("Clockwise")
  expect color(tab, ".overlay", 100.0, 0.0).a == 255 and not shows_red(tab)

  // It's too late to change horns.
  tab.click("Horn A")
  wait(3s)
  expect caption(tab) == "Horn B fits, and unscrews anticlockwise."
  expect color(tab, ".overlay", 100.0, 0.0).a == 0
  expect tab.is_visible("A perfect fit, and out it comes!")
}

test "a wrong horn binds in red, and trying the right one afterward doesn't change the verdict" {
  tab = open_oak()
  answer(tab, "A↺")
  expect caption(tab) == "Horn A binds where it's red. Its gold should follow the dots."
  expect shows_red(tab)

  tab.click("Horn B")
  tab.click("Skip")
  expect caption(tab) == "Horn B goes all the way home." and not shows_red(tab)
  expect tab.is_visible("Horn A binds. It was horn B.")

  tab.click("Horn D")
  tab.click("Skip")
  expect caption(tab) == "Horn D binds where it's red. Its gold should follow the dots."
}

test "moving on in the middle of a trial leaves the next hole empty" {
  tab = open_oak()
  answer(tab, "B↻")
  tab.click("Horn C")
  wait(1s)
  tab.click("Next hole")
  wait(5s)
  expect caption(tab) == "You see the far wall. Dots trace the gold groove across the near side."
  expect color(tab, ".overlay", -20.0, 10.0).a == 0
}

test "someone who asks for less motion gets the verdict at once" {
  tab = open_oak()
  tab.set_reduced_motion(true)
  tab.click("Horn B")
  tab.click("Clockwise")
  expect caption(tab) == "Horn B fits, but that turn only drives it deeper."
  expect tab.is_visible("Next hole")
}

test "the dots cross the near side the way that the matching horn's gold does" {
  tab = open_oak()

  // Clover's horn is right-handed, so its gold comes down toward the tip, crossing the axis at
  // 28.5.
  expect color(tab, ".overlay", 22.6, -11.7).a > 0 and color(tab, ".overlay", 22.6, 11.7).a == 0
}

fn has_dots(tab: BrowserTab) -> Bool {
  List.filled_by(100, i => color(tab, ".overlay", F64(i) / 2.0, 0.0)).any(found => found.a > 0)
}

test "only a sapling has dots before the answer" {
  level = each("sapling", "old", "ancient")
  expect has_dots(open_oak(level)) == (level == "sapling")
}

test "a practice has dots at step 1 alone, whatever oak its address names"
    with Dice = CountingDice {} {
  set_time_limit(120s)
  tab = open_still("/?practice=spacing&level=old")
  holes = dealt(:spacing)
  for round, mark in "~~~~--~~".bytes {
    expect has_dots(tab) == (round is 0 | 1 | 6 | 7)
    expect caption(tab).contains("Dots") == (round is 0 | 1 | 6 | 7)
    give(tab, holes[round], mark)
    tab.click("Next hole")
  }
}

test "the arrow for clockwise comes over the top toward the viewer, and the other from below" {
  tab = open_oak()
  tab.click("Horn A")
  for (turn, side) in [("Clockwise", -1.0), ("Anticlockwise", 1.0)] {
    tab.hover(turn)
    expect color(tab, ".overlay", -17.4, side * 23.4).a == 255
    expect color(tab, ".overlay", -17.4, side * -23.4).a == 0
  }
}

test "the horn that comes out of the hole is the one that was picked, under its own turn's arrow" {
  set_time_limit(120s)
  (holes, horn) = each(
    (1, Horn { hand: :right, ridges: 4, spacing: :medium, taper: :slender }),
    (4, Horn { hand: :left, ridges: 4, spacing: :medium, taper: :even }),
  )

  tab = open_oak()
  answer(tab, perfect_for(holes))
  expect look_at(tab, in_cutaway(".overlay", protrusion: 62.0))?.horn == horn
  side = if horn.hand == :left { -1.0 } else { 1.0 }
  expect color(tab, ".overlay", -70.4, side * 23.4).a == 255
  expect color(tab, ".overlay", -70.4, side * -23.4).a == 0
}

fn is_in_window(tab: BrowserTab, window_height: Int) -> Bool {
  box = tab.bounding_box(css(".oak"))
  box.y > -1.0 and box.y + box.height < F64(window_height) + 1.0
}

test "on a phone that's held sideways, the horn is seen trying the hole" {
  tab = open_oak()
  tab.resize(667, 375)
  tab.click("Horn A")
  tab.click("Clockwise")
  wait(2s)
  expect is_in_window(tab, 375)
}

fn watch(tab: BrowserTab, button: Str, window_height: Int) {
  tab.click(button)
  expect is_in_window(tab, window_height)
  wait(4s)
  expect is_in_window(tab, window_height)
}

// A phone, the same phone sideways, and a laptop that's zoomed to 200%.
const small_windows = [(375, 667), (667, 375), (683, 350)]

test "in a small window, every kind of trial is in sight from its start to its end" {
  set_time_limit(240s)
  ((width, height), is_still) = (small_windows[each(0..3)], each(false, true))
  tab = open_oak()
  tab.resize(width, height)
  answer(tab, perfect_for(5))
  tab.click("Next hole")
  tab.set_reduced_motion(is_still)

  tab.click("Horn B")
  watch(tab, "Clockwise", height)
  for _ in 0..2 { watch(tab, "Horn D", height) }
  tab.click(css("button", showing: "Unscrew Humphrey"))
  wait(5s)
  for _ in 0..2 { watch(tab, "Replay Humphrey's hole", height) }
}
