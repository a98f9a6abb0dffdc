import test_tabs { BrowserTab, css, wait }
import ../playing { answer, open_oak }

with test_tabs

// Horn B of the first hole lies nearly level, so one end of its tile has its base and the other has
// its tip. This says how much of it is in a column, which is given as a share of the tile's width.
fn thickness(tab: BrowserTab, across: F64) -> Int {
  tile = css("[aria-label='Horn B'] canvas")
  size = tab.bounding_box(tile).width
  List
    .filled_by(20, i => tab.color_at(tile, size * across, size * (0.25 + F64(i) / 40.0)))
    .count(color => color.a > 0)
}

fn points_right(tab: BrowserTab) -> Bool { thickness(tab, 0.2) > thickness(tab, 0.8) }

test "turning the horns end for end doesn't change which one fits" {
  tab = open_oak()
  expect points_right(tab)
  tab.click("End for end")
  wait(2s)
  expect not points_right(tab)
  answer(tab, "B", "Anticlockwise")
  expect tab.is_visible("A perfect fit, and out it comes!")

  tab.click("Next hole")
  expect tab.attribute(css(".flip"), "aria-pressed") == "false"
}

test "a second press in the middle of the turn brings them back" {
  tab = open_oak()
  tab.click("End for end")
  wait(700ms)
  tab.click("End for end")
  wait(2s)
  expect points_right(tab)
}
