import test_tabs { BrowserTab, css }
import ../helpers/oaks { open_oak, perfect_for, sapling_41 }
import ../helpers/page { answer, open_at }
import ../rules/game { Game }

with test_tabs

// The outline of the icon in an element, as an SVG path.
fn icon(tab: BrowserTab, parent: Str) -> Text {
  tab.attribute(css("{parent} svg path"), "d") else panic("there's no icon")
}

test "each turn's icon goes round the way that its button says" {
  tab = open_oak()
  expect tab.texts(css(".turns button")) == ["Anticlockwise", "Clockwise"]

  // An arrow begins with its arc, whose fifth number is 1 if it's drawn clockwise.
  expect icon(tab, ".turns button:first-child").starts_with("M3 12a9 9 0 1 0")
  expect icon(tab, ".turns button:last-child").starts_with("M21 12a9 9 0 1 1")
}

test "the verdict puts its tick and its cross beside the right halves of the answer" {
  (given, right, wrong) = each(("A↺", "Shape", "Twist"), ("D↺", "Twist", "Shape"))
  tab = open_oak()
  answer(tab, given)
  expect tab.texts(css(".finding.right strong")) == [right]
  expect tab.texts(css(".finding:not(.right) strong")) == [wrong]
  expect icon(tab, ".finding.right").starts_with("M20 6 9 17")
  expect icon(tab, ".finding:not(.right)").starts_with("M18 6 6 18")
}

test "a mirror image's verdict tells the hole's way out, whichever turn came with it" {
  tab = open_at(sapling_41)
  answer(tab, each("B↻", "B↺"))
  expect tab.texts(css(".finding.right strong")) == ["Shape"]
  expect tab.texts(css(".finding:not(.right) strong")) == ["Twist"]
  expect tab.texts(css(".finding:not(.right) span"))
    == ["Your horn is left-handed, but the hole is right-handed. The way out is anticlockwise."]
}

test "a turn is marked against the hole that the question asks about, for any horn in either hand of hole" {
  set_time_limit(120s)
  (round, position, turn) = (each(0, 3), each(0..4), each(Turn.clockwise, Turn.anticlockwise))
  (puzzle, letter) = (Game(:sapling, 3).card.puzzles[round], words.letters[position])
  tab = open_oak()
  answer(tab, perfect_for(round))
  if round > 0 { tab.click("Next hole") }
  tab.click("Horn {letter}")
  expect tab.is_visible("Which way must a horn turn to come out of this hole?")

  true_turn = if puzzle.hole.hand == :right { Turn.anticlockwise } else { Turn.clockwise }
  is_mirror = puzzle.candidates[position].horn.hand != puzzle.hole.hand
  tab.click(turn.label)
  tab.click("Skip")
  expect tab.has_text(css(".finding"), "Your horn is") == is_mirror
  expect tab.has_text(css(".finding"), "The way out is {true_turn.name}.")
    == (is_mirror or turn != true_turn)
}

test "the turns fit a window that's 320 wide" {
  tab = open_oak()
  tab.resize(320, 568)
  expect not tab.overflows_horizontally(css(".turns"))
}
