// A practice's picture: Humphrey beside an elm, and a squirrel who climbs a rung for each pass.
import browser
import ./easel { Easel }
import ./landscape
import ./pen { Pen, blend, jitter, label, line, oval, shape, star }
import ./unicorn { Posture }

const ground = 262.0
const ladder_x = 590.0
const top_rung = 7

// The picture is the meadow's width, with less sky.
pub fn pen_for(easel: Easel) -> Pen? {
  pen = try easel.fresh_pen()
  scale = F64(easel.width()) / landscape.width
  pen.scale(scale, scale)
  pen
}

// The parts that never move.
pub fn draw_scenery(pen: Pen) {
  pen.save()
  pen.translate(0, -50)
  landscape.draw_field(pen)
  pen.restore()

  draw_leaves(pen, ["#24492f", "#315f35"], 31.0, 22.0)
  oval(pen, "rgb(10 30 30 / 0.35)", ladder_x, ground + 4.0, 100.0, 10.0)
  blend(pen, (540.0, 0.0), (640.0, 0.0), ["#93806c", "#6b5948", "#40332c"])
  pen.fill(
    Path2D(
      "M528 268Q556 256 558 210V150Q556 90 486 44L498 32Q546 60 568 92L574 10H606L612 92Q636 56 686 32L696 46Q624 92 622 150V210Q624 256 654 268Q590 276 528 268Z"
    )
  )
  draw_leaves(pen, ["#44783a", "#5f9443", "#86b04e"], 32.0, -10.0)
  for side in [-21.0, 21.0] {
    line(pen, "#d9ab6e", 3.0, "M{ladder_x + side} {ground}V{rung_y(top_rung) - 8.0}")
  }
}

// `height` is the rung that the squirrel is on. Each step's first rung has its number beside it.
pub fn draw_climb(pen: Pen, seconds: F64, height: Int) {
  for rung in 0..=top_rung {
    (y, color) = (rung_y(rung), if rung <= height { "#ffcf5a" } else { "#3d2f26" })
    line(pen, color, 5.0, "M{ladder_x - 21.0} {y}h42")
    if rung is 0 | 2 | 4 {
      oval(pen, color, ladder_x + 52.0, y - 8.0, 15.0, 15.0)
      label(
        pen,
        if rung <= height { "#24120a" } else { "#d9ab6e" },
        22.0,
        "{rung / 2 + 1}",
        ladder_x + 51.0,
        y - 1.0,
      )
    }
  }

  is_at_top = height == top_rung
  size = if is_at_top { 26.0 + 3.0 * (seconds * 4.0).sin() } else { 16.0 }
  star(
    pen,
    if is_at_top { "#ffe66e" } else { "#fff3c4" },
    ladder_x + 52.0,
    rung_y(top_rung) - 16.0,
    size,
  )
  draw_squirrel(pen, seconds, rung_y(height))
  draw_coach(pen, seconds, is_at_top)
}

fn rung_y(rung: Int) -> F64 { 252.0 - 28.0 * F64(rung) }

// An elm's crown is a wide fan.
fn draw_leaves(pen: Pen, colors: [Str], salt: F64, drop: F64) {
  for layer, color in colors {
    for i in 0..70 {
      across = 2.0 * jitter(i, salt + 0.1) - 1.0
      y = drop + 44.0 * across * across + 36.0 * jitter(i, salt + 0.2) - 5.0 * F64(layer)
      size = (12.0 + 9.0 * jitter(i, salt + 0.3)) * (1.0 - 0.27 * F64(layer))
      oval(pen, color, ladder_x + 118.0 * across, y, size * 1.2, size)
    }
  }
}

fn draw_squirrel(pen: Pen, seconds: F64, y: F64) {
  fur = "#e8702a"
  pen.save()
  pen.translate(ladder_x, y - 2.0)
  line(pen, "#f59a55", 11.0, "M8 -6Q22 -8 17 -22T{25.0 + 2.0 * (seconds * 3.0).sin()} -33")
  oval(pen, fur, 0.0, -12.0, 11.0, 12.0)
  oval(pen, "#ffe9cf", -6.0, -11.0, 4.0, 7.0)
  oval(pen, fur, -5.0, -28.0, 10.0, 8.0)
  shape(pen, fur, "M-7 -33l3 -10l5 11Z")
  oval(pen, "#24120a", -8.0, -29.0, 1.7, 1.9)
  oval(pen, "#24120a", -15.0, -27.0, 1.6, 1.4)
  pen.restore()
}

fn draw_coach(pen: Pen, seconds: F64, is_proud: Bool) {
  posture = Posture {
    bow: 0.1 + 0.05 * (seconds * 0.9).sin(),
    swish: 0.25 * (seconds * 1.7).sin(),
    eye: if is_proud { :happy } else { :open },
  }

  oval(pen, "rgb(10 30 30 / 0.3)", 384.0, ground, 62.0, 8.0)
  pen.save()
  pen.translate(384, ground)
  pen.scale(0.9, 0.9)
  unicorn.draw_cosy(pen, posture)
  unicorn.draw(pen, posture)
  pen.restore()
}
