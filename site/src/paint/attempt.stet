// A horn in the cutaway, as it tries the hole.
import browser
import math { pi, tau }
import ../render/color { Color }
import ../render/models
import ../rules/fit
import ../rules/horn { Horn, Turn }
import ../rules/pose { Pose }
import ../rules/surface { length }
import ../rules/trial { Stance, Trial, arrived, rested }
import ./cutaway
import ./pen { Pen, Stamp, jitter, line, oval, shape, star, through }

// Where the middle of a horn is, and how large it's drawn, before it swings into line.
const entry_x = -44.0
const entry_size = 0.66

pub fn draw(pen: Pen, trial: Trial, seconds: F64, pearl: Color) {
  stance = trial.stance_at(seconds)
  middle = length / 2.0 - stance.protrusion
  size = entry_size + (1.0 - entry_size) * stance.approach
  judder = stance.strain * 0.7 * (seconds * 55.0).sin()

  pen.save()
  pen.translate(entry_x + (middle - entry_x) * stance.approach, judder)
  pen.scale(size, size)
  Stamp(models.trial_sprite(trial.horn, trial.hole, stance, pearl, cutaway.scale))
    .press(pen, 0.0, 0.0)
  draw_glitter(pen, trial.horn, stance)
  pen.restore()

  is_leaving = trial.outcome() == :comes_out and seconds > rested
  if seconds >= arrived and not is_leaving { compare(pen, trial, stance) }
  if stance.turning is some(turn) { draw_arrow(pen, turn, max(-76.0, -stance.protrusion - 13.0)) }
}

// A turning screw seems to stand still, so specks on its surface show which way it's going.
fn draw_glitter(pen: Pen, horn: Horn, stance: Stance) {
  (frame, spin) = (stance.pose.frame(), fit.spin_at(horn, stance.protrusion))
  for i in 0..26 {
    (along, around) = (4.0 + 3.6 * F64(i), 2.4 * F64(i))
    facing = (around + spin).sin()
    at = surface.point(horn, frame, along, around, spin: spin)
    if facing > 0.2 {
      star(pen, "#fff", at.x, -at.y, facing * (2.2 - along / 80.0))
    }
  }
}

// Lays the hole's outline and its gold groove over the horn, and marks where the two collide.
fn compare(pen: Pen, trial: Trial, stance: Stance) {
  line(pen, "rgb(58 30 12 / 0.8)", 0.45, cutaway.cut_edge(trial.hole))
  cutaway.trace_groove(pen, trial.hole)
  for i, (x, y) in pinches(trial, stance.protrusion) {
    outward = y.sign()
    for ray in [-1.0, 0.0, 1.0] {
      reach = 4.5 + 5.0 * stance.strain * (0.5 + jitter(i, ray)) - ray.abs()
      course = through([(x + ray, y + outward * 1.8), (x + ray * reach * 0.5, y + outward * reach)])
      line(pen, "#d3122f", 0.7, course)
    }
  }
}

// The places along the top and bottom of the cut where the horn digs in hardest.
fn pinches(trial: Trial, protrusion: F64) -> List<(F64, F64)> {
  spin = fit.spin_at(trial.horn, protrusion)
  var found = List<(F64, F64)>()
  for edge in [0.0, pi] {
    bites = List.filled_by(115, depth => {
      fit.bite(trial.horn, trial.hole, protrusion, protrusion + F64(depth), edge - spin)
    })

    for depth in 1..bites.size {
      nearby = bites[max(0, depth - 4)..min(bites.size, depth + 5)]
      if bites[depth] < 0.3 or nearby.max() != bites[depth] { continue }
      out = surface.radius(trial.horn, protrusion + F64(depth), edge - spin)
      found.push((F64(depth), -out * edge.cos()))
    }
  }

  found
}

// An arrow round the axis. It's seen a little from behind, so it looks the way that its name says.
pub fn draw_arrow(pen: Pen, turn: Turn, x: F64) {
  frame = Pose { tilt: -20.0 }.frame()
  ring = List.filled_by(41, i => {
    around = pi / 2.0 + turn.sign * tau * 0.8 * (F64(i) / 40.0 - 0.92)
    at = frame.place(27.0 * around.cos(), 27.0 * around.sin(), 0.0)
    (x + at.x, -at.y)
  })

  line(pen, "rgb(20 23 43 / 0.6)", 2.8, through(ring))
  line(pen, "#ffcf5a", 1.6, through(ring))

  (tip_x, tip_y) = ring[40]
  pen.save()
  pen.translate(tip_x, tip_y)
  pen.rotate((tip_y - ring[39].1).atan2(tip_x - ring[39].0))
  shape(pen, "#ffcf5a", "M6 0L-2 -4.2V4.2Z")
  pen.restore()
}
