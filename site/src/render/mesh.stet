// Covers a horn's surface with triangles. They follow the ridges, so that each groove is crisp.
import ../rules/horn { Horn }
import ../rules/pose { Frame, Point }
import ../rules/surface
import ./color { Color }
import ./sprite { Paint, Raster, Vertex }

const steps_across_ridge = 10
const radians_per_step = 0.14

// A horn in space. `spin` is how far it has been turned clockwise about its axis, in radians.
pub data Solid { horn: Horn, frame: Frame, spin: F64 = 0.0 }

// What's needed to color one spot on the surface.
pub data Spot { along: F64, around: F64, at: Point, normal: Point, is_gilded: Bool }

// Draws the part between two angles around the axis. If `to` is less than `from`, the surface faces
// inward, as the wall of a hole does.
pub fn Solid.cover<P: Paint>(self, edit raster: Raster, from: F64, to: F64, paint: fn(Spot) -> P) {
  steps = ((to - from).abs() / radians_per_step).ceil().to_int_clamped(1, 100)
  step = (to - from) / F64(steps)
  for ridge in @first_ridge(from, to)..=@last_ridge(from, to) {
    var behind = List<Vertex<P>>()
    for i in 0..=steps {
      around = from + step * F64(i)
      if not @reaches(ridge, around, step) { continue }
      ahead = List.filled_by(steps_across_ridge + 1, j => {
        spot = @spot(ridge, F64(j) / F64(steps_across_ridge), around, step.sign())
        Vertex { at: spot.at, paint: paint(spot) }
      })

      stitch(edit raster, behind, ahead)
      behind = ahead
    }
  }
}

// Draws the flat cut across the base.
pub fn Solid.cap(self, edit raster: Raster, middle: Color, rim: Color) {
  center = Vertex { at: @frame.place(0.0, 0.0, -surface.length / 2.0), paint: middle }
  edge = List.filled_by(121, i => Vertex { at: @point(0.0, F64(3 * i).to_radians()), paint: rim })
  for i in 1..edge.size { raster.fill(center, edge[i], edge[i - 1]) }
}

fn stitch<P: Paint>(edit raster: Raster, behind: [Vertex<P>], ahead: [Vertex<P>]) {
  for j in 1..behind.size {
    raster.fill(behind[j - 1], ahead[j - 1], ahead[j])
    raster.fill(behind[j - 1], ahead[j], behind[j])
  }
}

fn Solid.first_ridge(self, from: F64, to: F64) -> Int {
  min(surface.phase(@horn, 0.0, from), surface.phase(@horn, 0.0, to)).floor().to_int_clamped()
}

fn Solid.last_ridge(self, from: F64, to: F64) -> Int {
  tip = surface.length
  max(surface.phase(@horn, tip, from), surface.phase(@horn, tip, to)).floor().to_int_clamped()
}

// Whether a ridge is on the horn within a step of this angle, and hasn't run off either end.
fn Solid.reaches(self, ridge: Int, around: F64, step: F64) -> Bool {
  margin = @horn.spacing.gap * (0.5 + step.abs())
  -margin < surface.along_at(@horn, F64(ridge) + 0.5, around) < surface.length + margin
}

// `across` goes from one groove to the next, and `facing` is 1 for outward or -1 for inward.
fn Solid.spot(self, ridge: Int, across: F64, around: F64, facing: F64) -> Spot {
  along = surface.along_at(@horn, F64(ridge) + across, around).clamp(0.0, surface.length - 0.02)
  at = @point(along, around)

  // A groove is a sharp crease, so the slope is measured on this ridge's side of it.
  nudge = if across < 0.5 { 0.001 } else { -0.001 }
  over_ridge = (@point(along + nudge, around) - at) / nudge
  climb = surface.along_at(@horn, 0.0, 0.001) - surface.along_at(@horn, 0.0, 0.0)
  down_ridge = @point(along + climb, around + 0.001) - at
  normal = down_ridge.cross(over_ridge).normalize_or_zero() * facing
  Spot { along, around, at, normal, is_gilded: surface.is_gilded(@horn, ridge) }
}

fn Solid.point(self, along: F64, around: F64) -> Point {
  surface.point(@horn, @frame, along, around, spin: @spin)
}
