import ./horn { Hand, way_out }
import ./pose { Pose }

// The hand of a drawn ridge, by the textbook's test, which uses nothing but four points on it.
fn hand_in_space(horn: Horn, pose: Pose) -> Hand {
  spots = [6.0, 7.0, 8.0, 9.0].map(step => {
    around = horn.hand.sign * step * 0.5
    point(horn, pose.frame(), along_at(horn, 0.5, around), around)
  })

  torsion = (spots[1] - spots[0]).cross(spots[2] - spots[1]).dot(spots[3] - spots[2])
  if torsion > 0.0 { :right } else { :left }
}

test "a horn keeps its hand in every pose, and end for end" (horn: Horn, heading: i16) {
  for tilt in [-40.0, -15.0, 0.0, 25.0, 40.0] {
    pose = Pose { heading: F64(heading), tilt }
    expect hand_in_space(horn, pose) == horn.hand
    expect hand_in_space(horn, pose.end_for_end()) == horn.hand
  }
}

test "end for end, the tip is where the base was" (heading: i16) {
  pose = Pose { heading: F64(heading), tilt: 30.0 }
  expect (pose.frame().axis + pose.end_for_end().frame().axis).length() < 1e-9
}

test "a pose's tilt is the angle between its axis and the picture" (heading: i16) {
  tilt = each(-40.0, 0.0, 17.0, 40.0)
  axis = Pose { heading: F64(heading), tilt }.frame().axis
  expect (axis.z / axis.length()).asin().to_degrees().is_near(tilt, 1e-9)
}

test "seen from behind the base, `around` grows clockwise" {
  // With the tip pointing right, someone behind the base has the viewer on their right hand.
  frame = Pose {}.frame()
  expect frame.place(1.0, 0.0, 0.0).y == 1.0
  expect frame.place(0.0, 1.0, 0.0).z == 1.0
}

test "following a groove the way out leads toward the mouth" (horn: Horn) {
  expect along_at(horn, 3.0, way_out(horn.hand).sign) < along_at(horn, 3.0, 0.0)
}

test "a cut across a horn has as many lobes as it has ridges" (horn: Horn) {
  outline = List.filled_by(360, degrees => radius(horn, 31.0, F64(degrees).to_radians()))
  var lobes = 0
  for i in 0..360 {
    (previous, next) = (outline[(i + 359) % 360], outline[(i + 1) % 360])
    if outline[i] > previous and outline[i] >= next { lobes += 1 }
  }

  expect lobes == horn.ridges
}

test "a ridge that is gilded is still gilded after a whole turn" (horn: Horn, index: i8) {
  next = phase(horn, along_at(horn, F64(index) + 0.5, tau), 0.0).floor().to_int_clamped()
  expect is_gilded(horn, next) == is_gilded(horn, index)
}
