// Which way a horn points. Space has x to the right, y up, and z toward the viewer.
import vectors { vec3 }

pub type Point = vectors.Vec3<F64>

// How many degrees the tip leans toward the viewer. At 90 or -90, the horn would be seen end on.
pub const steepest_tilt = 40.0
pub type Tilt = F64 where -steepest_tilt <= it <= steepest_tilt

// Every horn is drawn from a Pose, so no view, even in the middle of a move, is nearly end on.
// `heading` is in degrees anticlockwise from pointing right.
pub data Pose { heading: F64 = 0.0, tilt: Tilt = 0.0 }

pub proof fn is_never_near_end_on(pose: Pose) { claim 90.0 - pose.tilt.abs() >= 50.0 }

pub fn Pose.end_for_end(self) -> Pose { Pose { heading: @heading + 180.0, tilt: -@tilt } }

// Undoes `end_for_end`.
pub fn Pose.flipped_back(self) -> Pose { Pose { heading: @heading - 180.0, tilt: -@tilt } }

// The same pose, with the heading that takes the short way round to another.
pub fn Pose.nearest_to(self, goal: Pose) -> Pose {
  Pose {
    ..self,
    heading: goal.heading + (@heading - goal.heading + 180.0).floor_mod(360.0) - 180.0,
  }
}

// The pose that is a share of the way to another, from 0 to 1.
pub fn Pose.toward(self, goal: Pose, share: F64) -> Pose {
  tilt = @tilt + (goal.tilt - @tilt) * share
  Pose {
    heading: @heading + (goal.heading - @heading) * share,
    tilt: tilt.clamp(-steepest_tilt, steepest_tilt),
  }
}

// A horn's own three directions: `axis` runs from base to tip, `side` lies flat in the picture, and
// `front` faces the viewer as nearly as it can.
pub type Frame { pub readonly axis: Point, pub readonly side: Point, pub readonly front: Point }
  // This is the sine of 40 degrees. It's checked as each Frame is made, whatever pose it came from.
  where axis.z.abs() <= 0.6428
  // A rotation has a volume of 1, and a mirror has -1. Only a mirror can change a spiral's hand.
  claim @side.cross(@front).dot(@axis) > 0.99

pub fn Pose.frame(self) -> Frame { frame_of(Angle.of(@heading), Angle.of(@tilt)) }

// Places a point that is given by its distances along the frame's directions.
pub fn Frame.place(self, side: F64, front: F64, along: F64) -> Point {
  @side * side + @front * front + @axis * along
}

// The prover knows nothing of sines, so this much about them is checked as each Angle is made.
type Angle { cos: F64, sin: F64 }
  where cos.abs() <= 1.0 and sin.abs() <= 1.0 and (cos * cos + sin * sin - 1.0).abs() <= 1e-9

fn Angle.of(degrees: F64) -> Angle {
  radians = degrees.to_radians()
  Angle { cos: radians.cos(), sin: radians.sin() }
}

fn frame_of(heading: Angle, tilt: Angle) -> Frame {
  Frame {
    axis: vec3(heading.cos * tilt.cos, heading.sin * tilt.cos, tilt.sin),
    side: vec3(-heading.sin, heading.cos, 0.0),
    front: vec3(-heading.cos * tilt.sin, -heading.sin * tilt.sin, tilt.cos),
  }
}
