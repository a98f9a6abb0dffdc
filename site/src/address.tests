import test_tabs { css, open_tab }
import ./helpers/page { answer, fresh_practice, open_at, progress }

with test_tabs

test "the address chooses the level, and nonsense in it is ignored" {
  expect open_tab("/?oak=3&level=ancient").count(css(".horn")) == 6
  expect open_tab("/?oak=-1&level=elm").count(css(".horn")) == 4
}

test "an address opens the oak that its number and level have always given" {
  (address, hole) = each(
    ("/?oak=1", "right-handed, 4 medium ridges, even"),
    ("/?oak=41&level=old", "left-handed, 4 medium ridges, even"),
    ("/?level=ancient&oak=999999", "right-handed, 4 close ridges, stout"),
  )

  tab = open_tab(address)
  answer(tab, "A↻")
  expect tab.texts(css(".fitting small")) == [hole]
}

test "each skill's address opens it at hole 1, whatever oak or level is beside it" {
  (name, label, horns) = each(
    ("twist", "Left and right", 2),
    ("ridges", "Ridge count", 3),
    ("spacing", "Spacing", 3),
    ("taper", "Spacing and taper", 3),
  )

  tab = open_at("/?oak=41&practice={name}&level=ancient")
  expect tab.texts(css(".elm h3")) == [label] and tab.count(css(".horn")) == horns
  expect progress(tab) == fresh_practice
  expect tab.texts(css("h2")) == ["Which horn made this hole?"]
  expect tab.count(css(".segmented [aria-pressed=true]")) == 0
}

test "an unknown skill names nothing" {
  expect open_at("/?practice=juggling").texts(css(".segmented [aria-pressed=true]")) == ["Sapling"]
  expect open_at("/?practice=juggling&level=ancient").count(css(".horn")) == 6
}
