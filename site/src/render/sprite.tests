import vectors { vec3 }

const red = Color.of(0xff0000)
const blue = Color.of(0x0000ff)

// Its corners go anticlockwise, round the top right quarter of the picture.
fn corners(z: F64, color: Color) -> List<Vertex<Color>> {
  [(0.0, 0.0), (10.0, 0.0), (0.0, 10.0)].map(((x, y)) => Vertex { at: vec3(x, y, z), paint: color })
}

fn drawn(triangles: [List<Vertex<Color>>]) -> Sprite {
  var raster = Raster(8.0, 8.0, 2.0)
  for triangle in triangles { raster.fill(triangle[0], triangle[1], triangle[2]) }
  raster.finish()
}

test "a triangle covers just what's inside it, with y up" {
  picture = drawn([corners(0.0, red)])
  expect picture.color_at(vec3(2.0, 3.0, 0.0)) == red
  for (x, y) in [(2.0, -3.0), (-2.0, 3.0), (6.0, 6.0), (9.0, 0.5)] {
    expect picture.color_at(vec3(x, y, 0.0)) is none
  }
}

test "the nearer triangle shows, whichever is drawn first" {
  (near, far) = (corners(1.0, red), corners(-1.0, blue))
  expect drawn([near, far]).color_at(vec3(2.0, 2.0, 0.0)) == red
  expect drawn([far, near]).color_at(vec3(2.0, 2.0, 0.0)) == red
}

test "a triangle that faces away isn't drawn" {
  expect drawn([corners(0.0, red).reversed()]).pixels.all(byte => byte == 0)
}
