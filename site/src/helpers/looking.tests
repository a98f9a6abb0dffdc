// Points the eye at the page's canvases.
import test_tabs { BrowserTab, TestColor, css }
import ../rules/horn { Horn }
import ../rules/pose { Pose }
import ../rules/puzzle { Puzzle }
import ./eye { Paint, Sighting, Subject }

// Where a horn should be on a canvas. `x` and `y` are the middle of its axis, and `scale` is the
// size of one of its units, all in the canvas's own pixels.
pub data Place { canvas: Text, x: F64, y: F64, scale: F64, pose: Pose = Pose {} }

pub fn tile(canvas: Str, pose: Pose) -> Place {
  Place { canvas, x: 220.0, y: 220.0, scale: 3.25, pose }
}

// The middle of the hole is 148 units from the cutaway's left edge.
pub fn in_cutaway(canvas: Str, protrusion: F64 = 0.0) -> Place {
  Place { canvas, x: (148.0 - protrusion) * 6.4, y: 300.0, scale: 6.4 }
}

pub fn look_at(tab: BrowserTab, place: Place) -> Sighting? {
  scan(tab, place, :horn(place.pose.tilt), color => color.a < 128)
}

// The horns that the group shows, if they're drawn in these poses.
pub fn horns_on_screen(tab: BrowserTab, poses: [Pose]) -> List<Horn?> {
  List.filled_by(poses.size, i => {
    look_at(tab, tile(".horn:nth-child({i + 1}) canvas", poses[i]))?.horn
  })
}

// Expects each horn to be drawn in its place, with this share of the lean that it was dealt.
pub fn expect_group(tab: BrowserTab, puzzle: Puzzle, lean: F64) {
  poses = puzzle.candidates.map(it => Pose { ..it.pose, tilt: lean * it.pose.tilt })
  expect horns_on_screen(tab, poses) == puzzle.horns().map(horn => some(horn))
}

pub fn hole_on_screen(tab: BrowserTab, place: Place = in_cutaway(".oak")) -> Horn? {
  // The cut face of the wood is paler than anything in the hole.
  scan(tab, place, :hole, color => color.a < 128 or (color.r > 180 and color.b > 85))?.horn
}

fn scan(
  tab: BrowserTab,
  place: Place,
  subject: Subject,
  is_background: fn(TestColor) -> Bool,
) -> Sighting? {
  canvas = css(place.canvas)
  box = tab.bounding_box(canvas)
  (across, down) =
    (box.width / pixels(tab, canvas, "width"), box.height / pixels(tab, canvas, "height"))
  eye.look(subject, place.pose.heading, (x, y) => {
    color =
      tab.color_at(canvas, (place.x + x * place.scale) * across, (place.y - y * place.scale) * down)
    if is_background(color) { return Paint.nothing }
    eye.paint_of(subject, F64(color.r), F64(color.g), F64(color.b))
  })
}

fn pixels(tab: BrowserTab, canvas: Str, side: Str) -> F64 {
  (tab.attribute(canvas, side) else "").to_float() else panic("the canvas has no size")
}
