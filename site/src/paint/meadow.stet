// What moves in the meadow: the herd, the unicorn who's stuck, and the holes that show progress.
import browser
import math { tau }
import ../render/color { white }
import ../render/models
import ../rules/horn { Horn }
import ../rules/pose { Pose }
import ./landscape { trunk_edge }
import ./pen { Pen, Stamp, jitter, line, oval, shape, star }
import ./unicorn { Posture, brow_x }

pub const ground = 312.0

// How much of the stuck horn shows.
pub const stub = 17.0

const holes = [(560.0, 146.0), (616.0, 168.0), (574.0, 200.0), (626.0, 236.0), (570.0, 266.0)]
const pasture = [(44.0, 250.0), (112.0, 228.0), (98.0, 296.0), (182.0, 250.0), (200.0, 310.0)]

// `marks` says, for each hole that's done, whether its answer was perfect. `horns` has a picture of
// each unicorn's horn, which she wears after a perfect answer, or else once Humphrey is free.
pub fn draw(pen: Pen, seconds: F64, round: Int, marks: [Bool], horns: [Stamp], is_free: Bool) {
  for i, (x, y) in holes {
    draw_hole(pen, x, y, marks.get(i), if i == round { seconds } else { none })
  }

  for i in 0..pasture.size {
    has_horn = is_free or marks.get(i) == true
    draw_onlooker(pen, i, seconds, i == round, if has_horn { horns.get(i) } else { none })
  }

  draw_fireflies(pen, seconds)
}

pub fn horn_stamp(horn: Horn, spin: F64 = 0.0) -> Stamp {
  Stamp(models.horn_sprite(horn, Pose {}, spin, white, 1.5))
}

// His horn's ridges are out of sight, since they're the answer to the last hole.
pub fn draw_stuck(pen: Pen, seconds: F64) {
  effort = max(0.0, (seconds * 1.3).sin() * 1.6 - 0.6)
  posture = Posture {
    bow: 1.0,
    kick: effort * (0.6 + 0.45 * (seconds * 13.0).sin()),
    swish: 0.2 * (seconds * 2.2).sin() + 0.7 * effort,
    eye: if effort > 0.0 { :straining } else { :open },
  }

  oval(pen, "rgb(10 30 30 / 0.3)", trunk_edge - brow_x - stub, ground, 68.0, 8.0)

  // He pivots about his brow as he heaves.
  pen.save()
  pen.translate(trunk_edge, ground + unicorn.brow_y)
  pen.rotate(0.09 * effort)
  oval(pen, "#24120a", 2.0, 0.0, 5.0, 11.0)
  shape(pen, "#ffc21f", "M{-stub - 4.0} -10L2 -7Q5 0 2 7L{-stub - 4.0} 10Z")
  line(pen, "#fff3c4", 2.0, "M{-stub} -5L0 -3.5")
  pen.translate(-brow_x - stub, -unicorn.brow_y)
  unicorn.draw(pen, posture)
  pen.restore()
}

// A hole blooms after a perfect answer, and is corked after any other. The one that's being studied
// has a ring, which pulses with `seconds`.
fn draw_hole(pen: Pen, x: F64, y: F64, mark: Bool?, seconds: F64?) {
  if seconds is some(time) {
    size = 18.0 + 2.0 * (time * 3.0).sin()
    oval(pen, "rgb(255 207 90 / 0.45)", x, y, size, size)
  }

  oval(pen, "#d9ab6e", x, y, 12.0, 12.5)
  oval(pen, "#24120a", x, y, 9.0, 9.5)
  match mark {
    none => line(pen, "#6b4226", 1.6, "M{x - 6.0} {y + 2.0}q6 7 12 0m-9 -1q3 3.5 6 0")
    some(false) => oval(pen, "#b9a48c", x, y, 8.0, 8.5)
    some(true) => {
      for petal in 0..6 {
        angle = tau * F64(petal) / 6.0
        oval(pen, "#ff9ccb", x + 9.0 * angle.cos(), y + 9.0 * angle.sin(), 6.0, 6.0)
      }

      oval(pen, "#ffe66e", x, y, 5.5, 5.5)
    }
  }
}

// The one whose hole is being studied hops with impatience.
fn draw_onlooker(pen: Pen, index: Int, seconds: F64, is_next: Bool, horn: Stamp?) {
  (x, y) = pasture[index]
  size = 0.3 + (y - 228.0) / 560.0
  hop = if is_next { (seconds * 4.0).sin().abs() } else { 0.0 }
  posture = Posture {
    bow: 0.08 + 0.08 * (seconds * 0.9 + F64(index) * 2.0).sin(),
    kick: 0.4 * hop,
    swish: 0.25 * (seconds * 1.7 + F64(index)).sin(),
    eye: if horn is none { :open } else { :happy },
    first_color: index + 1,
  }

  oval(pen, "rgb(10 30 30 / 0.28)", x, y, 62.0 * size, 8.0 * size)

  pen.save()
  pen.translate(x, y - 7.0 * hop)
  pen.scale(size, size)
  if horn is some(stamp) { unicorn.draw_horn(pen, posture, stamp) }
  unicorn.draw(pen, posture)
  pen.restore()
}

fn draw_fireflies(pen: Pen, seconds: F64) {
  for i in 0..14 {
    x = landscape.width * jitter(i, 11.0) + 22.0 * (seconds * 0.4 + F64(i)).sin()
    y = 130.0 + 170.0 * jitter(i, 12.0) + 12.0 * (seconds * 0.6 + F64(i) * 2.0).cos()
    glow = 0.5 + 0.5 * (seconds * 1.5 + F64(i) * 4.0).sin()
    oval(pen, "rgb(255 240 150 / {0.18 * glow})", x, y, 6.0, 6.0)
    star(pen, "rgb(255 248 190 / {glow})", x, y, 3.2)
  }
}
