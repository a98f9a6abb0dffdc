import test_tabs { BrowserTab, css }
import ../playing { answer, open_oak }

with test_tabs

// What's in the hole that is at this point of the meadow, which is 720 wide.
fn filling(tab: BrowserTab, x: F64, y: F64) -> Text {
  scale = tab.bounding_box(css(".actors")).width / 720.0
  color = tab.color_at(css(".actors"), x * scale, y * scale)
  if color.r > 240 { "flower" } else if color.r > 160 { "cork" } else { "nothing" }
}

test "a hole blooms or is corked, but not before its verdict" {
  tab = open_oak()
  tab.click("Horn B")
  tab.click("Anticlockwise")
  expect filling(tab, 560.0, 146.0) == "nothing"
  tab.click("Skip")
  tab.click("Next hole")
  answer(tab, "C", "Clockwise")
  expect filling(tab, 560.0, 146.0) == "flower"
  expect filling(tab, 616.0, 168.0) == "cork"
  expect filling(tab, 574.0, 200.0) == "nothing"
  expect tab.texts(css(".speech"))
    == ["Tighter? Please get that out of your system before my turn."]
}
