// The oak, sawn in half through a hole. The origin is the middle of the hole's mouth.
import browser
import math { pi }
import ../render/models
import ../rules/horn { Horn }
import ../rules/pose { Pose }
import ../rules/surface { length }
import ./easel { Easel }
import ./pen { Pen, Stamp, blend, jitter, label, line, oval, shape, through }

pub const width = 1440
pub const height = 600
pub const scale = 6.4
pub const mouth = 88.0
const half_height = F64(height) / scale / 2.0
pub const middle = F64(width) / scale / 2.0 - mouth
const far_edge = F64(width) / scale - mouth

pub fn pen_for(easel: Easel) -> Pen? {
  pen = try easel.fresh_pen()
  pen.scale(scale, scale)
  pen.translate(mouth, half_height)
  pen
}

pub fn draw_oak(pen: Pen, hole: Horn) {
  draw_open_air(pen)
  draw_grain(pen)
  draw_bark(pen)
  draw_hole(pen, hole)
}

pub fn draw_hole(pen: Pen, hole: Horn) {
  Stamp(models.hole_sprite(hole, scale)).press(pen, length / 2.0, 0.0)
  shade_under_lip(pen, cut_edge(hole))
  line(pen, "#4a2a14", 0.55, cut_edge(hole))
}

// An eye that looks into the hole, since clockwise from one end is anticlockwise from the other.
pub fn draw_viewpoint(pen: Pen) {
  shape(pen, "#f6f3ff", "M-72 0Q-65 -1.5 -60 -6Q-56.5 0 -60 6Q-65 1.5 -72 0")
  oval(pen, "#6a5acd", -60.2, 0.0, 1.9, 3.4)
  oval(pen, "#14172b", -59.6, 0.0, 1.0, 1.9)
  line(pen, "#b9bff2", 0.8, "M-58 -8Q-64 -1.8 -73 0Q-64 1.8 -58 8")
  pen.set_line_dash([0.1, 2.6])
  line(pen, "#b9bff2", 0.8, "M-52 0H-3")
  pen.set_line_dash(List<F64>())
  label(pen, "#dfe2ff", 5.0, "Judge the turn", -62.0, 16.0)
  label(pen, "#dfe2ff", 5.0, "from this end", -62.0, 22.0)
}

// The line along which the saw met the hole, in along the top and back along the bottom.
pub fn cut_edge(hole: Horn) -> Text {
  depths = List.filled_by(481, i => length * F64(i) / 480.0)
  top = depths.map(depth => (depth, -surface.radius(hole, depth, 0.0)))
  bottom = depths.reversed().map(depth => (depth, surface.radius(hole, depth, pi)))
  through(top + bottom)
}

// Dots the course that the gold groove took through the half that was cut away. The gold ridge of
// the right horn lies just under it.
pub fn trace_groove(pen: Pen, hole: Horn) {
  frame = Pose {}.frame()
  for turn in -2..9 {
    for step in 0..=16 {
      around = (1.0 - F64(step) / 8.0).acos()
      along = surface.along_at(hole, F64(turn * hole.ridges) + 0.5, around)
      if along < 0.0 or along > length - 4.0 { continue }
      at = surface.point(hole, frame, along, around)
      size = 0.25 + surface.outer_radius(hole, along) / 40.0
      oval(pen, "#2a1608", along, -at.y, size + 0.25, size + 0.25)
      oval(pen, "#fffbe8", along, -at.y, size, size)
    }
  }
}

// Without the shadow of its upper lip, the eye takes the hollow for a brown horn.
fn shade_under_lip(pen: Pen, edge: Str) {
  pen.save()
  pen.clip(Path2D(edge))
  pen.fill_style = "rgb(24 10 4 / 0.14)"
  for _ in 0..4 {
    pen.translate(0, 1.6)
    pen.fill(Path2D("{edge}ZM0 -40H{length}V40H0Z"), :evenodd)
  }

  pen.restore()
}

fn draw_open_air(pen: Pen) {
  blend(pen, (0.0, -half_height), (0.0, half_height), ["#2b3566", "#26405a", "#1d4040"])
  pen.fill_rect(-mouth, -half_height, mouth + 1.0, 2.0 * half_height)
  for i in 0..22 {
    size = 1.5 + 5.0 * jitter(i, 3.0)
    (x, y) = (-mouth * jitter(i, 1.0), half_height * (2.0 * jitter(i, 2.0) - 1.0))
    oval(pen, "rgb(255 236 190 / 0.035)", x, y, size, size)
  }
}

fn draw_grain(pen: Pen) {
  blend(pen, (0.0, 0.0), (far_edge, 0.0), ["#f3dcb0", "#e8c58e", "#dfb479", "#d6a468"])
  pen.fill_rect(0, -half_height, far_edge, 2.0 * half_height)
  for i in 0..46 {
    x = 7.0 + F64(i) * 2.9 + 1.8 * jitter(i, 4.0)
    sway = 2.2 * (x / 19.0).sin() + jitter(i, 5.0)
    course = "M{x} -50C{x + 2.0 * sway} -15 {x - 2.0 * sway} 15 {x + sway} 50"
    line(pen, "rgb(140 84 36 / {0.07 + 0.16 * jitter(i, 6.0)})", 0.2 + 0.7 * jitter(i, 7.0), course)
  }
}

// The bark is in two pieces, above the mouth and below it.
fn draw_bark(pen: Pen) {
  for side in [-1.0, 1.0] {
    outside = List.filled_by(12, i => {
      (-min(F64(i), 1.5 + 2.5 * jitter(i, side)), side * (surface.base_radius - 3.0 + 3.0 * F64(i)))
    })

    shape(pen, "#553823", "{through(outside)}H5V{side * 12.0}H0Z")
    line(pen, "#3a2415", 0.6, "M1.6 {side * 22.0}V{side * 33.0}M-0.4 {side * 30.0}V{side * 50.0}")
    line(pen, "#b98a52", 0.8, "M5.2 {side * 12.0}V{side * 50.0}")
  }
}
