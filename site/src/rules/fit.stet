// How far a horn gets into a hole, worked out from the two surfaces alone. `protrusion` is how much
// of the horn is still outside.
import math { tau }
import ./horn { Horn }
import ./surface { Relief, length }

// Oak gives this much before it stops a horn.
const give = 1.2

// A horn is screwed in by its own thread, so that it would have no spin left once it was home.
pub fn spin_at(horn: Horn, protrusion: F64) -> F64 {
  -tau * protrusion / (horn.spacing.gap * surface.winding(horn))
}

// A spot on the horn, which is `depth` into the hole and `radius` from its axis, and the wall that
// it faces there.
pub data Contact { depth: F64, radius: F64, wall: Relief }
pub Contact is vector

pub fn contact(horn: Horn, hole: Horn, protrusion: F64, along: F64, around: F64) -> Contact {
  depth = along - protrusion
  wall = surface.relief(hole, depth, around + spin_at(horn, protrusion))
  Contact { depth, radius: surface.radius(horn, along, around), wall }
}

// How deep the spot digs into the wood. It's zero or less where the spot is clear.
pub fn Contact.bite(self) -> F64 {
  if @depth < 0.0 { -surface.base_radius } else { @radius - @wall.radius() }
}

pub fn bite(horn: Horn, hole: Horn, protrusion: F64, along: F64, around: F64) -> F64 {
  contact(horn, hole, protrusion, along, around).bite()
}

// The protrusion at which the horn binds, or 0 if it goes all the way home. Each turn brings a
// thicker part of the horn to the same place, so the bite only grows, and halving finds the limit.
pub fn stopping_point(horn: Horn, hole: Horn) -> F64 {
  if not binds(horn, hole, 0.0) { return 0.0 }
  var clear = length, stuck = 0.0
  for _ in 0..10 {
    middle = (clear + stuck) / 2.0
    if binds(horn, hole, middle) { stuck = middle } else { clear = middle }
  }

  clear
}

fn binds(horn: Horn, hole: Horn, protrusion: F64) -> Bool {
  for depth in 0..(length - protrusion).to_int_clamped() by 2 {
    for degrees in 0..360 by 15 {
      around = F64(degrees).to_radians() - spin_at(horn, protrusion)
      if bite(horn, hole, protrusion, protrusion + F64(depth), around) > give { return true }
    }
  }

  false
}
