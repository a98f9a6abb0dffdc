// Reads a horn or a hole back from its picture, as a player has to. It compares a few hundred dots
// of the picture with plain striped cones, and shares no geometry with the code that draws.
import math { tau }
import ../rules/horn { Hand, Horn, Spacing, Taper }

pub type Paint = nothing | plain | gold

// `tilt` is how many degrees the tip leans toward the viewer. A hole shows its far wall.
pub type Subject = horn(tilt: F64) | hole

// `spin` is in turns clockwise, seen from behind the base. Only changes in it mean anything.
pub data Sighting { horn: Horn, spin: F64 }

// With the horn upright, a dot is `up` from the middle of its axis, and `right` of it.
data Dot { up: F64, right: F64, paint: Paint }

// A spot on a cone is `along` from the base, and some `turns` clockwise about the axis.
data Spot { along: F64, turns: F64 }

const dot_count = 400

pub fn every_horn() -> List<Horn> {
  Hand.all.flat_map(hand => [2, 3, 4].flat_map(ridges => Spacing.all.flat_map(spacing => {
    Taper.all.map(taper => Horn { hand, ridges, spacing, taper })
  })))
}

// On a horn, gold is the only warm color, even deep in a groove. In a hole, the wood is warm too.
pub fn paint_of(subject: Subject, red: F64, green: F64, blue: F64) -> Paint {
  is_gold = match subject {
    :horn(_) => red > blue + 30.0 and green > blue
    :hole => green > 2.0 * blue + 12.0
  }

  if is_gold { :gold } else { :plain }
}

// `paint_at` is given x and y from the middle of the axis, with y up, and the axis points `heading`
// degrees anticlockwise from x. The result is none unless some horn looks just like the picture.
pub fn look(subject: Subject, heading: F64, paint_at: fn(F64, F64) -> Paint) -> Sighting? {
  (cos, sin) = (heading.to_radians().cos(), heading.to_radians().sin())
  dots = List.filled_by(dot_count, i => {
    up = 124.0 * (F64(i) + 0.5) / F64(dot_count) - 62.0
    right = (15.0 - up / 11.0) * (2.0 * (F64(i) * 0.618034).floor_mod(1.0) - 1.0)
    Dot { up, right, paint: paint_at(up * cos + right * sin, up * sin - right * cos) }
  })

  taper = try Taper.all.min_by(taper => outline_misses(dots, subject, taper))
  if outline_misses(dots, subject, taper) > dot_count / 10 { return none }
  read_stripes(dots, subject, taper)
}

fn outline_misses(dots: [Dot], subject: Subject, taper: Taper) -> Int {
  dots.count(dot => (spot_behind(dot, subject, taper, 0.8) is none) != (dot.paint == :nothing))
}

// Every spin is tried, so a hand can only be told by how the stripes lean.
fn read_stripes(dots: [Dot], subject: Subject, taper: Taper) -> Sighting? {
  // A stripe's edges are down in the grooves.
  spots = dots.filter_map(dot => {
    spot = try spot_behind(dot, subject, taper, 2.6)
    if dot.paint == :nothing or spot.along < 2.0 { none } else { (spot, dot.paint == :gold) }
  })

  guesses = every_horn()
    .filter(horn => horn.taper == taper)
    .flat_map(horn => List.filled_by(64, i => Sighting { horn, spin: F64(i) / 64.0 }))
  best = try guesses.min_by(guess => stripe_misses(spots, guess))
  if stripe_misses(spots, best) > spots.size / 8 { none } else { best }
}

fn stripe_misses(spots: [(Spot, Bool)], guess: Sighting) -> Int {
  spots.count(((spot, is_seen_gold)) => is_on_gold_ridge(spot, guess) != is_seen_gold)
}

// Like a screw's thread, a right-handed ridge goes clockwise as it goes away from the base.
fn is_on_gold_ridge(spot: Spot, guess: Sighting) -> Bool {
  ridges = F64(guess.horn.ridges)
  wound = spot.along / (ridges * guess.horn.spacing.gap)
  start = if guess.horn.hand == :right { spot.turns - wound } else { spot.turns + wound }
  (start - guess.spin).floor_mod(1.0) < 1.0 / ridges
}

// Follows the line of sight through a dot, to where it meets a smooth cone that is `inset` below
// the tops of the ridges.
fn spot_behind(dot: Dot, subject: Subject, taper: Taper, inset: F64) -> Spot? {
  (tilt, toward_viewer) = match subject {
    :horn(degrees) => (degrees.to_radians(), 1.0)
    :hole => (0.0, -1.0)
  }

  (cos, sin) = (tilt.cos(), tilt.sin())
  for step in -100..=100 {
    near = dot.up * sin / cos - toward_viewer * F64(step) / 4.0
    (along, front) = (60.0 + dot.up * cos + near * sin, near * cos - dot.up * sin)
    if along < 0.0 or along > 120.0 { continue }
    if front.hypot(dot.right) > 19.0 * (1.0 - along / 120.0).pow(taper.power) - inset { continue }

    // Seen from below an upright horn, clockwise runs across its front from left to right.
    return Spot { along, turns: dot.right.atan2(front) / tau }
  }

  none
}

test "an upright horn whose stripes climb to the right is read as right-handed" {
  (slope, hand) = each((0.6, Hand.right), (-0.6, Hand.left))
  seen = look(:horn(0.0), 90.0, (x, y) => {
    if y.abs() > 60.0 or x.abs() > 19.0 * (0.5 - y / 120.0).pow(0.7) { return :nothing }
    if (y - slope * x).floor_mod(45.0) < 15.0 { :gold } else { :plain }
  })

  expect seen?.horn == Horn { hand, ridges: 3, spacing: :wide, taper: :even }
}

expect look(:horn(0.0), 0.0, (_, _) => :nothing) is none
