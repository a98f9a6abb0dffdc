// Small helpers for drawing on a canvas.
import browser
import math { tau }
import ../render/sprite { Sprite }

pub type Pen = CanvasRenderingContext2D

const serif = `"Iowan Old Style", "Palatino Linotype", Palatino, Georgia, serif`

// Puts a sprite's pixels on a canvas of their own, from which they can be blended into a picture.
pub type Stamp { image: OffscreenCanvas, left: F64, top: F64, width: F64, height: F64 }

pub fn Stamp.new(sprite: Sprite) -> Stamp {
  image = OffscreenCanvas(sprite.width, sprite.height)
  if image.get_context("2d") is some(pen) {
    pen.put_image_data(
      ImageData(Uint8ClampedArray(sprite.pixels), sprite.width, sh: sprite.height),
      0,
      0,
    )
  }

  (width, height) = (F64(sprite.width) / sprite.scale, F64(sprite.height) / sprite.scale)
  Stamp { image, left: sprite.left, top: sprite.top, width, height }
}

// Draws the sprite with its origin at a point. The pen mustn't be flipped, as that would turn a
// horn into its mirror image.
pub fn Stamp.press(self, pen: Pen, x: F64, y: F64) {
  pen.draw_image(@image, x + @left, y - @top, @width, @height)
}

pub fn oval(pen: Pen, color: Str, x: F64, y: F64, across: F64, down: F64) {
  pen.fill_style = color
  pen.begin_path()
  pen.ellipse(x, y, across, down, 0, 0, tau)
  pen.fill()
}

// A twinkle with four points.
pub fn star(pen: Pen, color: Str, x: F64, y: F64, size: F64) {
  points = [(size, 0.0), (0.0, size), (-size, 0.0), (0.0, -size)]
  sides = points.map(((across, down)) => "Q{x} {y} {x + across} {y + down}")
  shape(pen, color, "M{x} {y - size}" + sides.join(""))
}

// `outline` is written as the `d` of an SVG path is.
pub fn shape(pen: Pen, color: Str, outline: Str) {
  pen.fill_style = color
  pen.fill(Path2D(outline))
}

pub fn line(pen: Pen, color: Str, width: F64, course: Str) {
  pen.stroke_style = color
  pen.line_width = width
  pen.line_cap = :round
  pen.line_join = :round
  pen.stroke(Path2D(course))
}

// The course of a line through some points.
pub fn through(points: [(F64, F64)]) -> Text {
  "M" + points.map(((x, y)) => "{x.to_fixed(2)} {y.to_fixed(2)}").join("L")
}

// Sets the pen to fill with colors that are evenly spaced from one point to another.
pub fn blend(pen: Pen, from: (F64, F64), to: (F64, F64), colors: [Str]) {
  gradient = pen.create_linear_gradient(from.0, from.1, to.0, to.1)
  for i, color in colors {
    gradient.add_color_stop(F64(i) / F64(colors.size - 1), color)
  }

  pen.fill_style = gradient
}

pub fn label(pen: Pen, color: Str, size: F64, text: Str, x: F64, y: F64) {
  pen.fill_style = color
  pen.font = "italic {size}px {serif}"
  pen.text_align = :center
  pen.fill_text(text, x, y)
}

// A number from 0 to 1 that looks random, but is the same in every frame.
pub fn jitter(index: Int, salt: F64) -> F64 {
  ((F64(index) * 12.9898 + salt * 78.233).sin() * 43758.5453).floor_mod(1.0)
}
