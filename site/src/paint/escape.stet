// The ending, in which the stuck unicorn is unscrewed, pops out and lands on his feet.
import browser
import math { pi, tau }
import ../rules/easing { eased }
import ../rules/horn { Horn, way_out }
import ./attempt
import ./landscape { trunk_edge }
import ./meadow { ground, stub }
import ./pen { Pen, Stamp, jitter, oval, star }
import ./unicorn { Posture, brow_x, brow_y, rainbow }

// The seconds at which he comes free, at which he lands, and at which the confetti has gone.
pub const pops = 3.0
pub const lands = 4.0
pub const settles = 7.0

const turns = 4.0
const horn_length = 60.0
const landing_x = 360.0

// `stamp` is a picture of his horn at rest.
pub fn draw(pen: Pen, seconds: F64, horn: Horn, stamp: Stamp) {
  if seconds < pops { draw_spinning(pen, seconds, horn) } else { draw_free(pen, seconds, stamp) }
  draw_confetti(pen, seconds - pops)
}

// This goes behind the herd.
pub fn draw_rainbow(pen: Pen, seconds: F64) {
  sweep = eased(seconds, pops, lands + 0.8)
  pen.save()
  pen.global_alpha = 0.5 * sweep
  pen.line_width = 7
  pen.line_cap = :butt
  for i, color in rainbow {
    pen.stroke_style = color
    pen.begin_path()
    pen.arc(226, 236, 196.0 - 7.0 * F64(i), pi + 0.1, pi + 0.1 + (pi - 0.2) * sweep)
    pen.stroke()
  }

  pen.restore()
}

// He's flat, so he spins as a paper cutout would. His horn is solid, and turns its own way out.
fn draw_spinning(pen: Pen, seconds: F64, horn: Horn) {
  share = (seconds / pops).powi(2)
  turn = way_out(horn.hand)
  brow = trunk_edge - stub - (horn_length - stub) * share

  pen.save()
  pen.clip(Path2D("M0 0H{trunk_edge + 2.0}V{landscape.height}H0Z"))
  pen.translate(brow, ground + brow_y)
  pen.scale(0.5, 0.5)
  meadow.horn_stamp(horn, spin: turn.sign * tau * turns * share).press(pen, 60.0, 0.0)
  pen.restore()

  pen.save()
  pen.translate(brow, ground + brow_y)
  pen.scale(1, (tau * turns * share).cos())
  pen.translate(-brow_x, -brow_y)
  unicorn.draw(pen, Posture { bow: 1.0, kick: share, swish: share, eye: :straining })
  pen.restore()

  pen.save()
  pen.translate(brow - 210.0, ground + brow_y)
  pen.scale(1.6, 1.6)
  attempt.draw_arrow(pen, turn, 0.0)
  pen.restore()
}

fn draw_free(pen: Pen, seconds: F64, horn: Stamp) {
  flight = min(1.0, (seconds - pops) / (lands - pops))
  start_x = trunk_edge - horn_length - brow_x
  x = start_x + (landing_x - start_x) * flight
  prance = if seconds > lands { max(0.0, ((seconds - lands) * 2.6).sin()) } else { 0.0 }
  posture = Posture {
    bow: 1.0 - eased(seconds, pops, lands),
    kick: 0.25 * prance,
    swish: 0.3 * (seconds * 4.0).sin(),
    eye: :happy,
  }

  oval(pen, "rgb(10 30 30 / 0.3)", x, ground, 66.0, 8.0)
  oval(pen, "#24120a", trunk_edge + 3.0, ground + brow_y, 4.0, 10.0)

  // He turns a back somersault about his middle.
  pen.save()
  pen.translate(x, ground - 70.0 - 320.0 * flight * (1.0 - flight) - 6.0 * prance)
  pen.rotate(-tau * eased(seconds, pops, lands) - 0.16 * prance)
  pen.translate(0, 70)
  unicorn.draw_horn(pen, posture, horn)
  unicorn.draw(pen, posture)
  pen.restore()
}

fn draw_confetti(pen: Pen, age: F64) {
  if age < 0.0 or age > settles - pops { return }
  for i in 0..80 {
    angle = pi * (0.75 + 0.8 * jitter(i, 21.0))
    distance = (60.0 + 380.0 * jitter(i, 22.0)) * (1.0 - (-2.5 * age).exp())
    x = trunk_edge + distance * angle.cos()
    y = ground + brow_y + 0.6 * distance * angle.sin() + 14.0 * age * age
    star(
      pen,
      rainbow[i % rainbow.size],
      x,
      y,
      (4.0 + 5.0 * jitter(i, 23.0)) * (1.0 - age / (settles - pops)),
    )
  }
}
