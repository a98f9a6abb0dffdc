// Points the eye at the page's canvases.
import test_tabs { BrowserTab, TestColor, css }
import ./eye { Paint, Sighting, Subject }
import ./rules/horn { Horn }
import ./rules/pose { Pose }

// Where a horn should be on a canvas. `x` and `y` are the middle of its axis, and `scale` is the
// size of one of its units. All three are shares of the canvas's width.
pub data Place { canvas: Text, x: F64, y: F64, scale: F64, pose: Pose = Pose {} }

pub fn look_at(tab: BrowserTab, place: Place) -> Sighting? {
  scan(tab, place, :horn(place.pose.tilt), color => color.a < 128)
}

pub fn tile(canvas: Str, pose: Pose) -> Place {
  Place { canvas, x: 0.5, y: 0.5, scale: 3.25 / 440.0, pose }
}

// The hole that the cutaway shows.
pub fn hole_on_screen(tab: BrowserTab, place: Place = in_cutaway(".oak")) -> Horn? {
  // The cut face of the wood is paler than anything in the hole.
  scan(tab, place, :hole, color => color.r > 180 and color.b > 85)?.horn
}

// The cutaway is 225 units wide, and the middle of its hole is 148 from the left.
pub fn in_cutaway(canvas: Str, protrusion: F64 = 0.0) -> Place {
  Place { canvas, x: (148.0 - protrusion) / 225.0, y: 300.0 / 1440.0, scale: 1.0 / 225.0 }
}

fn scan(
  tab: BrowserTab,
  place: Place,
  subject: Subject,
  is_background: fn(TestColor) -> Bool,
) -> Sighting? {
  canvas = css(place.canvas)
  width = tab.bounding_box(canvas).width
  eye.look(subject, place.pose.heading, (x, y) => {
    (across, down) = (place.x + x * place.scale, place.y - y * place.scale)
    color = tab.color_at(canvas, across * width, down * width)
    if is_background(color) { return Paint.nothing }
    eye.paint_of(subject, F64(color.r), F64(color.g), F64(color.b))
  })
}
