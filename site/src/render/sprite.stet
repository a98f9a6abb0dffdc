// Fills triangles into a block of pixels. The canvas can't shade across a triangle or tell which
// of two is in front, and a spiral needs both.
import ../rules/pose { Point }
import ./color { Color }

// A finished picture, with four bytes to a pixel. `left` and `top` are where its corner is in
// space, where y is up, and `scale` is its pixels to one unit.
pub data Sprite { left: F64, top: F64, scale: F64, width: Int, height: Int, pixels: List<u8> }

// What a triangle has at each corner. A pixel's color comes from its share of the three.
pub trait Paint {
  blend(self, own_share: F64, b: Self, of_b: F64, c: Self, of_c: F64) -> Color
}

pub Color is Paint {
  fn blend(self, own_share: F64, b: Color, of_b: F64, c: Color, of_c: F64) -> Color {
    self * own_share + b * of_b + c * of_c
  }
}

pub data Vertex<P> { at: Point, paint: P }

// A picture that's still being filled, with the depth of what each pixel shows.
pub type Raster { sprite: Sprite, depths: List<F32> }

// An empty picture that reaches this far to each side of the origin, and above and below it.
pub fn Raster.new(half_width: F64, half_height: F64, scale: F64) -> Raster {
  width = (2.0 * half_width * scale).ceil().to_int_clamped(1, 4096)
  height = (2.0 * half_height * scale).ceil().to_int_clamped(1, 4096)
  pixels = List.filled(4 * width * height, u8(0))
  Raster {
    sprite: Sprite { left: -half_width, top: half_height, scale, width, height, pixels },
    depths: List.filled(width * height, F32(-1e9)),
  }
}

pub fn Raster.finish(take self) -> Sprite { take @sprite }

// A triangle whose corners go clockwise faces away, and isn't drawn.
pub fn Raster.fill<P: Paint>(edit self, a: Vertex<P>, b: Vertex<P>, c: Vertex<P>) {
  (ax, ay) = @sprite.pixel_of(a.at)
  (bx, by) = @sprite.pixel_of(b.at)
  (cx, cy) = @sprite.pixel_of(c.at)
  area = (by - ay) * (cx - ax) - (bx - ax) * (cy - ay)
  if area <= 0.0 { return }

  (left, right) = span(ax, bx, cx, @sprite.width)
  (top, bottom) = span(ay, by, cy, @sprite.height)
  for row in top..bottom {
    for column in left..right {
      (x, y) = (F64(column) - ax, F64(row) - ay)
      of_b = (y * (cx - ax) - x * (cy - ay)) / area
      of_c = (x * (by - ay) - y * (bx - ax)) / area
      of_a = 1.0 - of_b - of_c

      // The slack keeps rounding from leaving a pinhole between two triangles.
      if min(of_a, min(of_b, of_c)) < -1e-6 { continue }
      depth = a.at.z * of_a + b.at.z * of_b + c.at.z * of_c
      @plot(column, row, F32(depth), a.paint.blend(of_a, b.paint, of_b, c.paint, of_c))
    }
  }
}

fn Raster.plot(edit self, column: Int, row: Int, depth: F32, color: Color) {
  index = row * @sprite.width + column
  if depth < @depths[index] { return }
  @depths[index] = depth
  @sprite.pixels[4 * index] = to_byte(color.red)
  @sprite.pixels[4 * index + 1] = to_byte(color.green)
  @sprite.pixels[4 * index + 2] = to_byte(color.blue)
  @sprite.pixels[4 * index + 3] = 255
}

fn to_byte(part: F64) -> u8 { u8(part.round().to_int_clamped(0, 255)) }

// The pixels whose middles lie between the least and the greatest of three positions.
fn span(a: F64, b: F64, c: F64, size: Int) -> (Int, Int) {
  (low, high) = (min(a, min(b, c)).ceil(), max(a, max(b, c)).floor() + 1.0)
  (low.to_int_clamped(0, size), high.to_int_clamped(0, size))
}

// Whole numbers are the middles of pixels.
fn Sprite.pixel_of(self, at: Point) -> (F64, F64) {
  ((at.x - @left) * @scale - 0.5, (@top - at.y) * @scale - 0.5)
}

// The color at a point in space, or none if nothing is drawn there.
pub fn Sprite.color_at(self, at: Point) -> Color? {
  (x, y) = @pixel_of(at)
  index =
    4 * ((try y.round().to_int(0, @height - 1)) * @width + (try x.round().to_int(0, @width - 1)))
  if @pixels[index + 3] == 0 { return none }
  Color { red: F64(@pixels[index]), green: F64(@pixels[index + 1]), blue: F64(@pixels[index + 2]) }
}
