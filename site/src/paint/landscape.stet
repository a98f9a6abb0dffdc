// The parts of the meadow that never move: the dusk, the hills and the oak.
import browser
import ./easel { Easel }
import ./pen { Pen, blend, jitter, line, oval, shape, star }

pub const width = 720.0
pub const height = 340.0

// The left side of the trunk, at the height where a unicorn runs into it.
pub const trunk_edge = 520.0

pub fn pen_for(easel: Easel) -> Pen? {
  pen = try easel.fresh_pen()
  pen.scale(F64(easel.width()) / width, F64(easel.height()) / height)
  pen
}

pub fn draw(pen: Pen) {
  draw_sky(pen)
  draw_hills(pen)
  draw_leaves(pen, ["#16393c", "#1b4742"], 1.0, 18.0)
  draw_trunk(pen)
  draw_leaves(pen, ["#21573f", "#2c6b47", "#3d8250"], 2.0, -14.0)
  draw_flowers(pen)
}

// The same place with no oak in it.
pub fn draw_field(pen: Pen) {
  draw_sky(pen)
  draw_hills(pen)
  draw_flowers(pen)
}

fn draw_sky(pen: Pen) {
  blend(pen, (0.0, 0.0), (0.0, 230.0), ["#232a66", "#52428f", "#b566a0", "#ffb08a"])
  pen.fill_rect(0, 0, width, height)
  for i in 0..46 {
    (x, y) = (width * jitter(i, 1.0), 130.0 * jitter(i, 2.0))
    star(pen, "rgb(255 250 230 / {0.95 - y / 160.0})", x, y, 1.2 + 2.4 * jitter(i, 3.0))
  }

  for ring in 0..5 {
    oval(
      pen,
      "rgb(255 230 170 / 0.1)",
      300.0,
      186.0,
      30.0 + 13.0 * F64(ring),
      30.0 + 13.0 * F64(ring),
    )
  }

  oval(pen, "#ffe9b8", 300.0, 186.0, 25.0, 25.0)
}

fn draw_hills(pen: Pen) {
  shape(pen, "#7a5a9c", "M0 178Q70 140 160 182T330 196T540 170T720 190V340H0Z")
  shape(pen, "#4d5688", "M0 206Q110 176 240 208T480 206T720 200V340H0Z")
  shape(pen, "#33686b", "M0 222Q150 204 330 232T720 228V340H0Z")
  blend(pen, (0.0, 250.0), (0.0, height), ["#3c805f", "#245744"])
  pen.fill(Path2D("M0 276Q200 250 420 266T720 258V340H0Z"))
}

fn draw_trunk(pen: Pen) {
  outline = Path2D(
    "M476 318Q518 304 520 250V170Q520 110 440 66L452 46Q516 74 548 104Q556 60 544 10H590Q598 60 604 98"
      + "Q640 62 704 44L714 66Q660 100 658 170V246Q660 300 708 318Q660 322 634 310Q622 326 592 328"
      + "Q574 320 560 310Q524 324 476 318Z"
  )
  oval(pen, "rgb(10 30 30 / 0.35)", 596.0, 320.0, 150.0, 14.0)
  blend(pen, (500.0, 0.0), (670.0, 0.0), ["#a06c44", "#7a4e30", "#5a3825", "#3d261c"])
  pen.fill(outline)

  pen.save()
  pen.clip(outline)
  for i in 0..70 {
    (x, y) = (516.0 + 146.0 * jitter(i, 4.0), 30.0 + 280.0 * jitter(i, 5.0))
    color = if i % 3 == 0 { "rgb(255 210 160 / 0.13)" } else { "rgb(40 20 12 / 0.3)" }
    line(
      pen,
      color,
      1.8,
      "M{x} {y}q{8.0 * jitter(i, 6.0) - 4.0} 18 0 {24.0 + 24.0 * jitter(i, 7.0)}",
    )
  }

  pen.restore()
}

// Each color is a layer of clumps, a little higher and smaller than the one before.
fn draw_leaves(pen: Pen, colors: [Str], salt: F64, drop: F64) {
  for layer, color in colors {
    for i in 0..64 {
      x = 372.0 + 370.0 * jitter(i, salt + 0.1)
      depth = 78.0 - ((x - 600.0) / 30.0).powi(2)
      y = drop + depth * jitter(i, salt + 0.2) - 6.0 * F64(layer)
      size = (17.0 + 14.0 * jitter(i, salt + 0.3)) * (1.0 - 0.27 * F64(layer))
      oval(pen, color, x - 4.0 * F64(layer), y, size * 1.2, size)
    }
  }
}

fn draw_flowers(pen: Pen) {
  petals = ["#ffd3f0", "#fff3c4", "#bcc8ff"]
  for i in 0..70 {
    (x, y) = (width * jitter(i, 8.0), 284.0 + 54.0 * jitter(i, 9.0))
    if x > 476.0 and y < 330.0 { continue }
    line(pen, "#54a06c", 1.2, "M{x - 4.0} {y - 5.0}L{x} {y}V{y - 8.0}M{x} {y}l4 -6")
    if i % 2 == 0 { oval(pen, petals[i % 3], x, y - 9.0, 2.2, 2.2) }
  }
}
