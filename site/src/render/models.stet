// Pictures of a horn, and of the far wall of a hole.
import math { pi, tau }
import vectors { vec3 }
import ../rules/fit { Contact }
import ../rules/horn { Horn }
import ../rules/pose { Pose }
import ../rules/surface { base_radius, length }
import ../rules/trial { Stance }
import ./color { Color, white }
import ./mesh { Solid, Spot }
import ./sprite { Raster, Sprite }

const gold = Color.of(0xffc21f)
const deep_gold = Color.of(0x8a4a08)
const shadow = Color.of(0x3b2c66)
const sore = Color.of(0xff1038)
const heartwood = Color.of(0xa9703f)
const deep_wood = Color.of(0x1f0f08)

// The light is overhead and not to one side, which would favor one hand over the other.
const light = vec3(0.0, 0.62, 0.78)
const glint = vec3(0.0, 0.33, 0.944)

// The origin is the middle of the horn's axis.
export fn horn_sprite(horn: Horn, pose: Pose, spin: F64, pearl: Color, scale: F64) -> Sprite {
  sculpt(Solid { horn, frame: pose.frame(), spin }, pearl, scale, spot => polish(horn, spot, pearl))
}

// A horn that's trying a hole, which is red wherever it digs into the wood.
export fn trial_sprite(horn: Horn, hole: Horn, stance: Stance, pearl: Color, scale: F64) -> Sprite {
  solid = Solid { horn, frame: stance.pose.frame(), spin: fit.spin_at(horn, stance.protrusion) }

  // A horn's triangles follow the grooves of its own hole, so there it's enough to color the
  // corners.
  if horn == hole {
    return sculpt(solid, pearl, scale, spot => Bruise(horn, hole, stance, spot, pearl).color(0.0))
  }

  sculpt(solid, pearl, scale, spot => Bruise(horn, hole, stance, spot, pearl))
}

// A wrong hole's grooves cut across the horn's triangles, so the bite is worked out for each pixel.
// If the corners were reddened and then blended, the red would have the triangles' edges.
data Bruise { skin: Color, red: Color, contact: Contact }
Bruise is vector

Bruise is sprite.Paint {
  fn blend(self, own_share: F64, b: Bruise, of_b: F64, c: Bruise, of_c: F64) -> Color {
    // A wrong horn may touch at only a few points, so the red spreads a little way round each.
    (self * own_share + b * of_b + c * of_c).color(1.2)
  }
}

fn Bruise.new(horn: Horn, hole: Horn, stance: Stance, spot: Spot, pearl: Color) -> Bruise {
  Bruise {
    skin: polish(horn, spot, pearl),
    red: sore * (0.6 + 0.4 * spot.normal.dot(light) + 0.3 * stance.strain),
    contact: fit.contact(horn, hole, stance.protrusion, spot.along, spot.around),
  }
}

fn Bruise.color(self, spread: F64) -> Color {
  @skin.mix(@red, min(0.9, 2.0 * (@contact.bite() + spread)))
}

fn sculpt<P: sprite.Paint>(solid: Solid, pearl: Color, scale: F64, paint: fn(Spot) -> P) -> Sprite {
  var raster = Raster(reach(solid.frame.axis.x), reach(solid.frame.axis.y), scale)
  solid.cover(edit raster, 0.0, tau, paint)
  solid.cap(edit raster, pearl.mix(white, 0.5), pearl.mix(shadow, 0.12))
  raster.finish()
}

// The near half of the hole is cut away. Its mouth is on the left, and the origin is halfway in.
export fn hole_sprite(hole: Horn, scale: F64) -> Sprite {
  var raster = Raster(length / 2.0, base_radius + 1.0, scale)
  Solid { horn: hole, frame: Pose {}.frame() }.cover(
    edit raster,
    tau,
    pi,
    spot => carve(hole, spot),
  )
  raster.finish()
}

// How far a horn can extend in some direction, given how much of its axis lies that way.
fn reach(axis_part: F64) -> F64 {
  axis_part.abs() * length / 2.0 + max(0.0, 1.0 - axis_part * axis_part).sqrt() * base_radius + 2.0
}

fn polish(horn: Horn, spot: Spot, pearl: Color) -> Color {
  height = surface.height(surface.phase(horn, spot.along, spot.around))
  lit = (0.5 + 0.58 * spot.normal.dot(light)) * (0.42 + 0.58 * height.abs().sqrt())
  bounced = 0.3 * max(0.0, -spot.normal.y) * height
  body = if spot.is_gilded {
    deep_gold.mix(gold, lit + bounced)
  } else {
    shadow.mix(pearl, lit + bounced)
  }

  body.mix(white, 0.75 * max(0.0, spot.normal.dot(glint)).powi(24))
}

// The upper lip shades the top of the hole, which is what makes it look hollow.
fn carve(hole: Horn, spot: Spot) -> Color {
  below_lip = (1.0 - spot.around.cos()) / 2.0
  lit = (0.3 + 0.7 * max(0.0, spot.normal.dot(light))) * (0.25 + 0.95 * below_lip)
  edge = (1.0 - surface.height(surface.phase(hole, spot.along, spot.around))).powi(5)
  body = if spot.is_gilded {
    deep_gold.mix(deep_wood, 0.5).mix(gold, lit + 0.1)
  } else {
    deep_wood.mix(heartwood, lit)
  }

  body.mix(Color.of(0xe9c48e), 0.7 * edge * (0.3 + below_lip))
}
