import test_tabs { css }
import ./helpers/oaks { open_oak }

with test_tabs

test "a hole can be played from the keyboard, and keys that don't apply do nothing" {
  tab = open_oak()
  for key in ["right", "f", "s", "a", "b", "left", "right", "c", "s"] { tab.press(key) }
  expect tab.is_visible("A perfect fit, and out it comes!")
  tab.press("enter")
  expect tab.texts(css(".progress")) == ["Hole 2 of 6 · 1 perfect"]
}

test "T turns the horns end for end, and the right arrow means clockwise" {
  tab = open_oak()
  tab.press("t")
  expect tab.attribute(css(".flip"), "aria-pressed") == "true"
  for key in ["b", "right", "s"] { tab.press(key) }
  expect tab.is_visible("The correct horn, but that way tightens it.")
}

test "the guide explains the turns, and keeps the keys from the game while it's open" {
  tab = open_oak()
  tab.click("How to play")
  expect tab.texts(css("dialog figcaption"))[..2]
    == ["left-handed: comes out clockwise", "right-handed: comes out anticlockwise"]
  tab.press("a")
  tab.click("Back to the oak")
  expect tab.count(css("dialog")) == 0 and tab.is_disabled("Clockwise")
}

test "the Practice menu keeps the keys from the game while it's open" {
  tab = open_oak()
  tab.press("b")
  tab.click("Practice")
  for key in ["left", "right", "a", "t", "escape"] { tab.press(key) }
  expect tab.texts(css(".horn[aria-pressed=true]")) == ["B"] and tab.is_enabled("Clockwise")
  expect tab.attribute(css(".flip"), "aria-pressed") == "false"
}

test "a practice that's opened from the keyboard can be played from it" {
  tab = open_oak()
  tab.focus("Practice")
  for key in ["enter", "enter", "b", "c"] { tab.press(key) }
  expect tab.texts(css(".horn[aria-pressed=true]")) == ["B"] and tab.count(css(".horn")) == 2
  for key in ["left", "s", "enter"] { tab.press(key) }
  expect tab.has_text(css(".progress"), "Hole 2 of 15")
}

test "the guide lists the keys that turn a horn in a practice, and not in an oak" {
  tab = open_oak()
  tab.click("How to play")
  expect tab.texts(css(".keys dd")) == ["A", "B", "C", "D", "←", "→", "T", "S"]
  tab.visit("/?practice=twist")
  tab.click("How to play")
  expect tab.texts(css(".keys dt"))[6..]
    == ["Along the hole", "Upright", "Tip toward me", "Tip away"]
  expect tab.texts(css(".keys dd"))[6..] == ["H", "U", "K", "I"]
}
