// Turning the picked horn in a practice.
import test_tabs { BrowserTab, css, wait }
import vectors { vec3 }
import ./dice { Dice }
import ./helpers/eye { Paint }
import ./helpers/looking { hole_on_screen, look_at, tile }
import ./helpers/page { open_at, open_still, progress }
import ./helpers/practices { CountingDice, dealt, give, give_all, practise }
import ./paint/horn_tile { pearls }
import ./render/models
import ./render/sprite { Sprite }
import ./rules/game { Game }
import ./rules/puzzle { Puzzle }
import ./words

with test_tabs, Dice = CountingDice {}

const along = Pose { heading: 0.0 }
const upright = Pose { heading: 90.0 }

// Whether a horn that hasn't rolled is drawn in this pose. The eye forgives some degrees of lean,
// so this compares the tile with a picture of the pose, at dots all over the horn.
fn lies(tab: BrowserTab, puzzle: Puzzle, position: Int, pose: Pose) -> Bool {
  picture = models.horn_sprite(puzzle.horns()[position], pose, 0.0, pearls[position], 3.25)
  canvas = css(".horn:nth-child({position + 1}) canvas")
  size = tab.bounding_box(canvas).width
  (cos, sin) = (pose.heading.to_radians().cos(), pose.heading.to_radians().sin())
  List.filled_by(200, i => F64(i)).all(i => {
    (up, right) = (0.62 * i - 62.0, (18.0 - i / 14.0) * (2.0 * (i * 0.618034).floor_mod(1.0) - 1.0))
    (x, y) = (up * cos + right * sin, up * sin - right * cos)
    paint = paint_in(picture, x, y)

    // The canvas blends the two sides of an edge.
    if [-0.5, 0.0, 0.5].any(
      dx => [-0.5, 0.0, 0.5].any(dy => paint_in(picture, x + dx, y + dy) != paint)
    ) {
      return true
    }

    seen = tab.color_at(canvas, size * (0.5 + x * 3.25 / 440.0), size * (0.5 - y * 3.25 / 440.0))
    if seen.a < 128 { return paint == :nothing }
    paint == eye.paint_of(:horn(0.0), F64(seen.r), F64(seen.g), F64(seen.b))
  })
}

fn paint_in(picture: Sprite, x: F64, y: F64) -> Paint {
  color = picture.color_at(vec3(x, y, 0.0)) else return :nothing
  eye.paint_of(:horn(0.0), color.red, color.green, color.blue)
}

fn expect_poses(tab: BrowserTab, puzzle: Puzzle, poses: [Pose]) {
  expect List.filled_by(poses.size, i => lies(tab, puzzle, i, poses[i]))
    == List.filled(puzzle.candidates.size, true)
}

fn poses_of(puzzle: Puzzle) -> List<Pose> { puzzle.candidates.map(candidate => candidate.pose) }

fn press_all(tab: BrowserTab, keys: Str) {
  for key in keys.split(' ') { tab.press(key) }
}

// A horn that's picked with less motion doesn't roll, even once the motion is back.
fn pick_without_rolling(tab: BrowserTab, key: Str) {
  tab.set_reduced_motion(true)
  tab.press(key)
  tab.set_reduced_motion(false)
}

const buttons = ["Along the hole", "Upright", "Tip toward me", "Tip away"]

test "a horn is laid along the hole or stood upright, from its pick until the answer" {
  set_time_limit(120s)
  tab = open_still("/?practice=twist")
  holes = dealt(:twist).map(hole => hole.with_lean_of(:sapling))
  expect tab.texts(css(".moves button")) == buttons.map(label => Text(label))
  expect buttons.all(label => tab.is_disabled(label))
  press_all(tab, "h u k i i")
  expect_poses(tab, holes[0], poses_of(holes[0]))

  for button in ["Horn A", "Along the hole"] { tab.click(button) }
  expect_poses(tab, holes[0], [along, poses_of(holes[0])[1]])
  tab.click("Horn B")
  tab.press("h")
  expect_poses(tab, holes[0], [along, along])
  hole = hole_on_screen(tab) else panic("the cutaway shows no hole")
  for i in 0..2 {
    seen = look_at(tab, tile(".horn:nth-child({i + 1}) canvas", along))
    expect (seen?.horn.hand == hole.hand) == (i == holes[0].answer())
  }

  for button in ["Upright", "Horn A", "Upright"] { tab.click(button) }
  for i, horn in holes[0].horns() {
    expect look_at(tab, tile(".horn:nth-child({i + 1}) canvas", upright))?.horn == horn
  }

  give(tab, holes[0], '+')
  expect tab.is_visible("That's a pass.") and progress(tab).ends_with("Run 1 of 2")
  expect buttons.all(label => tab.is_disabled(label))
  press_all(tab, "h u k i i h")
  expect_poses(tab, holes[0], [upright, upright])
  tab.click("Next hole")
  expect_poses(tab, holes[1], poses_of(holes[1]))
}

test "the buttons lean a horn as their keys do, and neither does in a trial" {
  set_time_limit(120s)
  tab = open_at("/?practice=spacing")
  hole = dealt(:spacing)[0].with_lean_of(:sapling)
  [a, b, c] = poses_of(hole) else panic("there aren't three horns")
  pick_without_rolling(tab, "a")
  tab.double_click("Tip away")
  tab.click("Tip toward me")
  press_all(tab, "left h")
  wait(1s)
  expect tab.is_visible("Skip") and buttons.all(label => tab.is_disabled(label))
  expect_poses(tab, hole, [Pose { ..a, tilt: -15.0 }, b, c])

  // The button that had the focus is disabled now, and the keys are still heard.
  tab.press("s")
  expect tab.is_visible("Next hole")
}

test "quick presses add up, and lean the picked horn alone, in its own direction" {
  set_time_limit(120s)
  tab = open_at("/?practice=spacing")
  hole = dealt(:spacing)[0].with_lean_of(:sapling)
  [a, b, c] = poses_of(hole) else panic("there aren't three horns")
  pick_without_rolling(tab, "b")
  for (keys, tilt) in [("k k", 30.0), ("i", 15.0), ("i i", -15.0)] {
    press_all(tab, keys)
    wait(1s)
    expect_poses(tab, hole, [a, Pose { ..b, tilt }, c])
    for error in [-7.0, 7.0] {
      expect not lies(tab, hole, 1, Pose { ..b, tilt: tilt + error })
    }
  }
}

test "a horn moves smoothly, and goes on to its pose if another is picked or the hole is answered" {
  set_time_limit(120s)
  tab = open_at("/?practice=twist")
  tab.set_frame_rate(20)
  hole = dealt(:twist)[0].with_lean_of(:sapling)
  pick_without_rolling(tab, "a")
  tab.press("h")
  wait(1s)
  tab.press("u")
  wait(250ms)
  expect lies(tab, hole, 0, Pose { heading: 45.0 })
  pick_without_rolling(tab, "b")
  press_all(tab, "h left")
  wait(1s)
  expect_poses(tab, hole, [upright, along])
}

test "a horn leans on from the lean that it was dealt, but never beyond 40 degrees" {
  set_time_limit(120s)
  tab = open_still("/?practice=ridges")
  _ = give_all(tab, dealt(:ridges), "++")
  tab.click("Next hole")
  hole = dealt(:ridges)[2].with_lean_of(:old)
  [a, b, c] = poses_of(hole) else panic("there aren't three horns")
  press_all(tab, if c.tilt > 0.0 { "c i" } else { "c k" })
  expect_poses(tab, hole, [a, b, Pose { ..c, tilt: c.tilt - 15.0 * c.tilt.sign() }])
  tab.press("u")
  expect_poses(tab, hole, [a, b, upright])
  for (keys, tilt) in [("k k k k", 40.0), ("i", 25.0), ("i i i i i i", -40.0)] {
    press_all(tab, keys)
    expect lies(tab, hole, 2, Pose { ..upright, tilt })
  }
}

test "end for end turns every horn from where it lies, and the keys still do what they say" {
  set_time_limit(120s)
  tab = open_still("/?practice=taper")
  hole = dealt(:taper)[0].with_lean_of(:sapling)
  [_, b, c] = poses_of(hole).map(pose => Pose { heading: pose.heading + 180.0 })
    else panic("there aren't three horns")
  press_all(tab, "a h k")
  tab.click("End for end")
  expect_poses(tab, hole, [Pose { heading: 180.0, tilt: -15.0 }, b, c])
  for (key, pose) in [("k", Pose { heading: 180.0 }), ("h", along), ("u", upright)] {
    tab.press(key)
    expect_poses(tab, hole, [pose, b, c])
  }
}

test "a key that's pressed while the horns turn end for end still does what it says" {
  set_time_limit(120s)
  tab = open_at("/?practice=twist")
  hole = dealt(:twist)[0].with_lean_of(:sapling)
  pick_without_rolling(tab, "a")
  tab.press("t")
  wait(500ms)
  press_all(tab, "u k")
  wait(1s)
  expect_poses(tab, hole, [Pose { ..upright, tilt: 15.0 }, poses_of(hole)[1].end_for_end()])
}

test "a reload doesn't ask about a turned horn, and shows it as it was dealt" {
  set_time_limit(120s)
  tab = open_still("/?practice=spacing")
  holes = dealt(:spacing)
  give(tab, holes[0], '+')
  tab.click("Next hole")
  hole = holes[1].with_lean_of(:sapling)
  press_all(tab, "a u")
  expect lies(tab, hole, 0, upright)
  tab.reload()
  expect tab.browser_messages() == []
  expect progress(tab) == "Hole 2 of 15 · Step 1 of 3 · Run 1 of 2"
  expect_poses(tab, hole, poses_of(hole))
}

test "turning costs nothing, so seven passes are still mastery" {
  set_time_limit(120s)
  tab = open_still("/?practice=spacing")
  for round, hole in dealt(:spacing)[..7] {
    tab.click("Horn {words.letters[hole.answer()]}")
    before = progress(tab)
    press_all(tab, "h k")
    expect progress(tab) == before
    give(tab, hole, '+')
    tab.click(if round < 6 { "Next hole" } else { "See the summary" })
  }

  expect tab.texts(css("h2")) == ["Mastered in 7 holes"]
}

test "an oak's horns can't be turned, and aren't by a practice that's opened and left" {
  set_time_limit(120s)
  tab = open_still("/?oak=41&level=old")
  hole = Game(:old, 41).puzzle()
  tab.press("d")
  expect not buttons.any(label => tab.is_visible(label))
  for key in ["h", "u", "k", "i"] {
    tab.press(key)
    expect lies(tab, hole, 3, poses_of(hole)[3])
  }

  expect_poses(tab, hole, poses_of(hole))
  practise(tab, :twist)
  press_all(tab, "a u")
  expect lies(tab, dealt(:twist)[0], 0, upright)
  tab.click("Leave practice")
  expect_poses(tab, hole, poses_of(hole))
}
