// One horn, alone on a square canvas.
import browser
import ../render/color { Color }
import ../render/models
import ../rules/horn { Horn }
import ../rules/pose { Pose }
import ./easel { Easel }
import ./pen { Stamp }

pub const size = 440
const scale = 3.25

// A horn's color goes by its place in the group, so it's no clue.
pub const pearls =
  [0xe2d2ff, 0xbfe6ff, 0xffd3f0, 0xc2f5e4, 0xf6f3ff, 0xbcc8ff].map(hex => Color.of(u32(hex)))

pub fn draw(easel: Easel, horn: Horn, pose: Pose, spin: F64, pearl: Color) {
  pen = easel.fresh_pen() else return
  pen.translate(size / 2, size / 2)
  pen.scale(scale, scale)
  Stamp(models.horn_sprite(horn, pose, spin, pearl, scale)).press(pen, 0.0, 0.0)
}
