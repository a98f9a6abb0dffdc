import test_tabs { BrowserTab, css }
import ../helpers/looking { Place, hole_on_screen, look_at, tile }
import ../helpers/oaks { open_oak }
import ../helpers/page { open_at }

with test_tabs

// Whether an upright horn is gold at a height above its base, and a distance right of its axis.
fn is_gold(tab: BrowserTab, figure: Int, height: F64, right: F64) -> Bool {
  canvas = css("dialog section:first-child figure:nth-child({figure}) canvas")
  size = tab.bounding_box(canvas).width
  unit = size * 3.25 / 440.0
  color = tab.color_at(canvas, size / 2.0 + right * unit, size / 2.0 - (height - 60.0) * unit)
  color.r > color.b + 40
}

// A canvas that was flipped would pass every test of the sprites, and teach the opposite lesson.
test "on the screen, a right-handed horn's stripes climb to the right, as the guide says" {
  tab = open_oak()
  tab.click("How to play")

  // The right-handed horn's gold crosses its axis at a height of 26, and the other's at 42.
  expect is_gold(tab, 2, 32.0, 10.0) and not is_gold(tab, 2, 32.0, -10.0)
  expect is_gold(tab, 1, 48.0, -8.0) and not is_gold(tab, 1, 48.0, 8.0)
}

fn figure(lesson: Int, number: Int) -> Text {
  "dialog .lessons section:nth-child({lesson}) figure:nth-child({number})"
}

test "the guide's hole is right-handed, and was made by the horn beside it" {
  tab = open_oak()
  tab.click("How to play")
  expect tab.texts(css(figure(2, 1))) == ["a right-handed hole"]

  place = Place { canvas: "{figure(2, 1)} canvas", x: 720.0, y: 300.0, scale: 0.72 * 6.4 }
  hole = hole_on_screen(tab, place)
  expect hole?.hand == Hand.right
  expect look_at(tab, tile("{figure(2, 2)} canvas", Pose {}))?.horn == hole
}

test "the guide's horns have the ridges that their captions count" {
  tab = open_oak()
  tab.click("How to play")
  for number in 1..=2 {
    seen = look_at(tab, tile("{figure(3, number)} canvas", Pose { heading: 90.0 }))
    horn = seen?.horn else panic("no horn is drawn")
    expect tab.texts(css(figure(3, number)))
      == ["{horn.ridges} ridges, {horn.spacing.name} spacing"]
  }
}

test "a practice's four more keys make the guide no taller" {
  tabs = [open_oak(), open_at("/?practice=taper")]
  for tab in tabs { tab.click("How to play") }
  for width in [768, 960, 1280] {
    for tab in tabs { tab.resize(width, 1000) }
    expect tabs[1].bounding_box(css("dialog")).height <= tabs[0].bounding_box(css("dialog")).height
  }
}
