// Answering an oak's hole on the page.
import test_tabs { css, open_tab }
import ./helpers/oaks { open_oak }
import ./helpers/page { answer }

with test_tabs

test "one horn is picked at a time" {
  tab = open_tab("/")
  tab.click("Horn B")
  tab.click("Horn D")
  expect tab.texts(css(".horn[aria-pressed=true]")) == ["D"]
}

test "a turn can't be chosen until a horn has been" {
  tab = open_oak()
  expect tab.is_disabled("Clockwise") and tab.is_disabled("Anticlockwise")
  tab.click("Horn C")
  expect tab.is_visible("Which way must a horn turn to come out of this hole?")
  expect tab.is_enabled("Clockwise")
}

test "the right horn and the right turn are praised, and the next hole starts afresh" {
  tab = open_oak()
  expect tab.count(css(".horn small")) == 0 and tab.count(css(".fitting")) == 0
  answer(tab, "B↺")
  expect tab.is_visible("A perfect fit, and out it comes!")
  expect tab.texts(css(".finding.right span")) == [
    "It's right-handed, and comes out anticlockwise.",
    "The ridge count, spacing and taper all agree.",
  ]

  tab.click("Next hole")
  expect tab.is_visible("Which horn made Bramble's hole?") and tab.is_disabled("Clockwise")
  expect tab.count(css(".horn[aria-pressed=true]")) == 0
}

test "the right horn with the wrong turn is a mistake of twist alone" {
  tab = open_oak()
  answer(tab, "B↻")
  expect tab.is_visible("The correct horn, but that way tightens it.")
  expect tab.texts(css(".finding:not(.right) span")) == ["The way out is anticlockwise."]
}

test "a wrong horn is explained, and every horn is then described" {
  tab = open_oak()
  answer(tab, "C↺")
  expect tab.is_visible("Horn C binds. It was horn B.")
  expect tab.texts(css(".finding span")) == [
    "Your horn is left-handed, but the hole is right-handed. The way out is anticlockwise.",
    "Its ridges are too far apart. It's too stout. It has 3 ridges, and the hole has 4.",
  ]
  expect tab.texts(css(".fitting small")) == ["right-handed, 4 medium ridges, slender"]
  expect tab.count(css(".horn small")) == 4
}
