// The shape of a horn's surface, which is also the shape of the wall of its hole.
//
// A spot on it is `along` the axis from the base, and `around` the axis in radians. Seen from
// behind the base, `around` grows clockwise.
import math { pi, tau }
import ./horn { Horn }
import ./pose { Frame, Point }

pub const length = 120.0
pub const base_radius = 19.0
const deepest_groove = 3.6

// Ridges are counted from this far along. If it were the base, horns of any spacing would be in
// step at a hole's mouth, and a slender one could get almost home in the wrong hole.
const datum = 12.0

// How far out the tops of the ridges are.
pub fn outer_radius(horn: Horn, along: F64) -> F64 {
  base_radius * max(0.0, 1.0 - along / length).pow(horn.taper.power)
}

// Counts ridges. Each whole number is a groove, with the top of a ridge between.
pub fn phase(horn: Horn, along: F64, around: F64) -> F64 {
  (along - datum) / horn.spacing.gap - winding(horn) * around / tau
}

// How far along the horn a line of one phase has come, once it has wound round by `around`.
pub fn along_at(horn: Horn, ridge_phase: F64, around: F64) -> F64 {
  datum + (ridge_phase + winding(horn) * around / tau) * horn.spacing.gap
}

// How many gaps a ridge climbs in one clockwise turn.
pub fn winding(horn: Horn) -> F64 { horn.hand.sign * F64(horn.ridges) }

// The ridge that lies between phases `index` and `index + 1` is the gilded one.
pub fn is_gilded(horn: Horn, index: Int) -> Bool { index.floor_mod(horn.ridges) == 0 }

// How high up its ridge a phase is, from 0 in a groove to 1 on top.
pub fn height(ridge_phase: F64) -> F64 { (pi * ridge_phase.floor_mod(1.0)).sin() }

// What sets the radius at a spot. Each part changes gently from one spot to the next, so they can
// be blended. The radius itself can't be, since it has a crease at every groove.
pub data Relief { outer: F64, groove: F64, ridge_phase: F64 }
pub Relief is vector

pub fn relief(horn: Horn, along: F64, around: F64) -> Relief {
  outer = outer_radius(horn, along)
  groove = min(deepest_groove * (outer / base_radius).sqrt(), outer * 0.4)
  Relief { outer, groove, ridge_phase: phase(horn, along, around) }
}

pub fn Relief.radius(self) -> F64 { @outer - @groove * (1.0 - height(@ridge_phase)) }

pub fn radius(horn: Horn, along: F64, around: F64) -> F64 { relief(horn, along, around).radius() }

// Where a spot is in space, from the middle of the horn's axis, once the horn has been turned
// clockwise by `spin`.
pub fn point(horn: Horn, frame: Frame, along: F64, around: F64, spin: F64 = 0.0) -> Point {
  out = radius(horn, along, around)
  frame.place(out * (around + spin).cos(), out * (around + spin).sin(), along - length / 2.0)
}
