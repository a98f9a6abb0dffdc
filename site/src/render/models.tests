// These read the pixels, since a picture can be mirrored though every number behind it is right.
import ../helpers/eye { Paint, Subject, every_horn }
import ../rules/horn { Hand, Spacing }
import ../rules/pose { Frame }

const pearl = Color.of(0xd9c8ff)

// This goes by hue, so that a highlight or a shadow makes no difference. Wood is redder than gold.
fn is_gold(color: Color) -> Bool {
  color.red > color.blue + 20.0 and (color.green - color.blue) / (color.red - color.blue) > 0.6
}

fn seen_in(picture: Sprite, subject: Subject, heading: F64) -> Horn? {
  sighting = eye.look(subject, heading, (x, y) => {
    color = picture.color_at(vec3(x, y, 0.0)) else return Paint.nothing
    eye.paint_of(subject, color.red, color.green, color.blue)
  })

  sighting?.horn
}

test "every kind of horn can be told from all the others, flat or at the steepest tilts" {
  set_time_limit(120s)
  tilt = each(-40.0, 0.0, 40.0)
  for i, horn in every_horn() {
    pose = Pose { heading: 47.0 * F64(i), tilt }
    expect seen_in(horn_sprite(horn, pose, F64(i), pearl, 2.0), :horn(tilt), pose.heading) == horn
  }
}

type Lean = Int where -40 <= it <= 40

// Three wide ridges climb as steeply as four medium ones, and only the gold's width tells them
// apart.
test "horns that are equally steep can be told apart" (heading: u8, lean: Lean, spin: u8) {
  (ridges, spacing) = each((3, Spacing.wide), (4, Spacing.medium))
  horn = Horn { hand: :left, ridges, spacing, taper: :even }
  pose = Pose { heading: F64(heading), tilt: F64(lean) }
  picture = horn_sprite(horn, pose, F64(spin), pearl, 2.0)
  expect seen_in(picture, :horn(pose.tilt), pose.heading) == horn
}

test "four medium ridges aren't taken for three wide ones when the horn leans away" {
  horn = Horn { hand: :left, ridges: 4, spacing: :medium, taper: :even }
  expect seen_in(horn_sprite(horn, Pose { tilt: -26.0 }, 81.0, pearl, 2.0), :horn(-26.0), 0.0)
    == horn
}

test "every kind of hole can be told from all the others" {
  set_time_limit(120s)
  for hole in every_horn() { expect seen_in(hole_sprite(hole, 2.0), :hole, 0.0) == hole }
}

// Whether each point is gold, along a line that runs beside the axis in the picture.
fn gold_along(picture: Sprite, frame: Frame, offset: F64) -> List<Bool> {
  List.filled_by(160, i => {
    color = picture.color_at(frame.place(offset, 0.0, F64(i) * 0.5 - 45.0))
    if color is some(found) { is_gold(found) } else { false }
  })
}

// With the axis upright, stripes that lean like a Z are :right, and like an S are :left.
fn lean_of_stripes(picture: Sprite, frame: Frame) -> Hand {
  (on_left, on_right) = (gold_along(picture, frame, 2.5), gold_along(picture, frame, -2.5))
  var rising = 0
  for i in 6..on_left.size {
    for shift in 1..=6 {
      if on_left[i - shift] and on_right[i] { rising += 1 }
      if on_right[i - shift] and on_left[i] { rising -= 1 }
    }
  }

  expect rising.abs() >= 6
  if rising > 0 { :right } else { :left }
}

test "a horn's stripes show its hand at the steepest tilts, and end for end" (
  horn: Horn,
  heading: u8,
) {
  pose = Pose { heading: F64(heading), tilt: 40.0 }
  for view in [pose, pose.end_for_end()] {
    expect lean_of_stripes(horn_sprite(horn, view, F64(heading), pearl, 2.0), view.frame())
      == horn.hand
  }
}

test "the far wall of a hole leans the other way from the near side of its horn" (hole: Horn) {
  expect lean_of_stripes(hole_sprite(hole, 2.0), Pose {}.frame()) == hole.mirrored().hand
}

test "one ridge in each set is gold, on the horn and in the hole" (horn: Horn) {
  (outside, inside) = (horn_sprite(horn, Pose {}, 0.0, pearl, 2.0), hole_sprite(horn, 2.0))

  // The near side is a quarter of a turn round from the top, and the far wall is three quarters.
  // Ridges are counted from 12 along, which is 48 to the left of the middle.
  for (picture, turns) in [(outside, 0.25), (inside, 0.75)] {
    for ridge in -6..14 {
      x = (F64(ridge) + 0.5 + horn.hand.sign * F64(horn.ridges) * turns) * horn.spacing.gap - 48.0
      if x.abs() > 45.0 { continue }
      color = picture.color_at(vec3(x, 0.0, 0.0)) else panic("nothing is drawn there")
      expect is_gold(color) == (ridge % horn.ridges == 0)
    }
  }
}

fn red_pixels(horn: Horn, hole: Horn) -> Int {
  picture =
    trial_sprite(horn, hole, Stance { protrusion: fit.stopping_point(horn, hole) }, pearl, 2.0)
  picture.pixels.chunks(4).list().count(pixel => Int(pixel[0]) > 3 * Int(pixel[1]))
}

test "a horn shows red where it binds, and its own hole leaves no mark" (horn: Horn, hole: Horn) {
  expect red_pixels(horn, horn) == 0
  if not horn.matches(hole) { expect red_pixels(horn, hole) > 40 }
}

expect red_pixels(
  Horn { hand: :right, ridges: 4, spacing: :medium, taper: :even },
  Horn { hand: :left, ridges: 2, spacing: :close, taper: :even },
) > 40

expect red_pixels(
  Horn { hand: :right, ridges: 4, spacing: :wide, taper: :slender },
  Horn { hand: :left, ridges: 3, spacing: :close, taper: :stout },
) > 40

// Of all the pairs, this one shows the least red.
expect red_pixels(
  Horn { hand: :left, ridges: 3, spacing: :medium, taper: :slender },
  Horn { hand: :left, ridges: 4, spacing: :close, taper: :stout },
) > 40

// How far round a level horn the spot is that shows at this height, on its near side.
fn around_at(horn: Horn, along: F64, height: F64, spin: F64) -> F64 {
  var above = 0.0, below = pi
  for _ in 0..20 {
    middle = (above + below) / 2.0
    if surface.radius(horn, along, middle - spin) * middle.cos() > height {
      above = middle
    } else {
      below = middle
    }
  }

  above - spin
}

// The most that a pixel's redness differs from what the bite at that very pixel calls for, at the
// cutaway's scale. The bite changes smoothly, so a step in the red's edge shows as a difference.
fn roughness(horn: Horn, hole: Horn, protrusion: F64) -> F64 {
  spin = fit.spin_at(horn, protrusion)
  plain = horn_sprite(horn, Pose {}, spin, pearl, 6.4)
  bound = trial_sprite(horn, hole, Stance { protrusion }, pearl, 6.4)
  var worst = 0.0
  for column in 20..680 by 3 {
    for row in 0..plain.height by 3 {
      at = vec3(plain.left + (F64(column) + 0.5) / 6.4, plain.top - (F64(row) + 0.5) / 6.4, 0.0)
      along = at.x + 60.0

      // Toward the outline, one ridge hides another.
      if at.y.abs() > 0.4 * surface.outer_radius(horn, along) { continue }

      // A pixel whose middle is exactly in the hole's mouth may fall on either side of it.
      if (along - protrusion).abs() < 1e-9 { continue }
      (some(before), some(after)) = (plain.color_at(at), bound.color_at(at)) else panic("a gap")

      // The red has almost no green in it.
      redness = (before.green - after.green) / (before.green - 12.0)
      bite = fit.bite(horn, hole, protrusion, along, around_at(horn, along, at.y, spin))
      worst = max(worst, (redness - (2.0 * (bite + 1.2)).clamp(0.0, 0.9)).abs())
    }
  }

  worst
}

// The steepest horns' flat triangles lie up to a tenth of a unit under their true surface.
const smooth = 0.2

test "the red on a mirror image has smooth edges" {
  hole = Horn { hand: :right, ridges: 3, spacing: :medium, taper: :slender }
  horn = hole.mirrored()
  expect roughness(horn, hole, fit.stopping_point(horn, hole)) < smooth
}

test "the red is smooth and in its place on any wrong horn, as it binds and on its way in" (
  horn: Horn,
  hole: Horn,
  further_out: u8,
) {
  set_time_limit(120s)
  if horn.matches(hole) { return }
  protrusion = fit.stopping_point(horn, hole) + F64(further_out % 16)
  expect roughness(horn, hole, protrusion) < smooth
}

test "a horn's gold stays in the gold groove as it screws in" {
  horn = Horn { hand: each(Hand.left, Hand.right), ridges: 4, spacing: :medium, taper: :even }
  groove = if horn.hand == :right { 28.5 } else { 50.5 }
  for protrusion in [0.0, 7.0, 11.0, 30.0] {
    picture = trial_sprite(horn, horn, Stance { protrusion }, pearl, 2.0)
    color = picture.color_at(vec3(groove + protrusion - 60.0, 0.0, 0.0)) else panic("no horn there")
    expect is_gold(color)
  }
}
