import test_tabs { BrowserTab, css }
import ../playing { open_oak }

with test_tabs

// Whether an upright horn is gold at a height above its base, and a distance right of its axis.
fn is_gold(tab: BrowserTab, figure: Int, height: F64, right: F64) -> Bool {
  tile = css("dialog section:first-child figure:nth-child({figure}) canvas")
  size = tab.bounding_box(tile).width
  unit = size * 3.25 / 440.0
  color = tab.color_at(tile, size / 2.0 + right * unit, size / 2.0 - (height - 60.0) * unit)
  color.r > color.b + 40
}

// A canvas that was flipped would pass every test of the sprites, and teach the opposite lesson.
test "on the screen, a right-handed horn's stripes climb to the right, as the guide says" {
  tab = open_oak()
  tab.click("How to play")

  // The right-handed horn's gold crosses its axis at a height of 26, and the other's at 42.
  expect is_gold(tab, 2, 32.0, 10.0) and not is_gold(tab, 2, 32.0, -10.0)
  expect is_gold(tab, 1, 48.0, -8.0) and not is_gold(tab, 1, 48.0, 8.0)
}
