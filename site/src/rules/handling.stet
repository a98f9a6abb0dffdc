// Turning one horn of a group by hand. This knows only poses, and nothing of horns or answers.
import ./easing { eased }
import ./pose { Pose, steepest_tilt }

pub table Move | label: Str       | key: Str {
  along        | "Along the hole" | "h"
  upright      | "Upright"        | "u"
  toward       | "Tip toward me"  | "k"
  away         | "Tip away"       | "i"
}

const lean_step = 15.0

// Where a move leaves a horn. Poses are stored unflipped, but a move is about what the player sees.
// So if the group `is_flipped`, the pose is flipped, moved and then flipped back.
fn after(pose: Pose, move: Move, is_flipped: Bool) -> Pose {
  spec was = if is_flipped { pose.end_for_end() } else { pose }
  spec now = if is_flipped { result.end_for_end() } else { result }
  claim match move {
    :along => now.heading == 0.0 and now.tilt == 0.0
    :upright => now.heading == 90.0 and now.tilt == 0.0
    :toward => identical(now.heading, was.heading) and now.tilt == min(was.tilt + 15.0, 40.0)
    :away => identical(now.heading, was.heading) and now.tilt == max(was.tilt - 15.0, -40.0)
  }

  if not is_flipped { return moved(pose, move) }
  stored = moved(pose.end_for_end(), move).flipped_back()

  // A lean mustn't change the heading at all, and half a turn there and back could round it.
  if move is :toward | :away { Pose { ..pose, tilt: stored.tilt } } else { stored }
}

// A lean stops where the view would be too near the tip or the base to show the twist.
fn moved(pose: Pose, move: Move) -> Pose {
  match move {
    :along => Pose { heading: 0.0 }
    :upright => Pose { heading: 90.0 }
    :toward => Pose { ..pose, tilt: min(pose.tilt + lean_step, steepest_tilt) }
    :away => Pose { ..pose, tilt: max(pose.tilt - lean_step, -steepest_tilt) }
  }
}

// A horn on its way to a pose, with a `progress` from 0 to 1.
data Glide { from: Pose, goal: Pose, progress: F64 = 0.0 }

fn Glide.pose(self) -> Pose {
  if @progress >= 1.0 { @goal } else { @from.toward(@goal, eased(@progress, 0.0, 1.0)) }
}

// The horns that have been moved, by their positions. The others lie as they were dealt.
pub type Handling { glides: Map<Int, Glide> }

pub fn Handling.new() -> Handling {
  claim every position: Int {
    every dealt: Pose { identical(result.pose(position, dealt), dealt) }
  }

  Handling { glides: Map() }
}

pub fn Handling.pose(self, position: Int, dealt: Pose) -> Pose {
  @glides.get(position)?.pose() else dealt
}

// The pose in which a horn will come to rest.
fn Handling.goal(self, position: Int, dealt: Pose) -> Pose {
  @glides.get(position)?.goal else dealt
}

pub fn Handling.has_moved(self) -> Bool { not @glides.is_empty() }
pub fn Handling.is_moving(self) -> Bool { @glides.any((_, glide) => glide.progress < 1.0) }

pub fn Handling.move(edit self, position: Int, dealt: Pose, move: Move, is_flipped: Bool) {
  // A move counts from where the horn was going, however far it had got, so quick ones add up.
  spec wanted = after((old self).goal(position, dealt), move, is_flipped)
  claim @goal(position, dealt) == wanted or wanted.heading.is_nan()

  // No other horn is disturbed, whether it's at rest or on its way.
  claim every other: Int {
    other == position or identical(@glides.get(other), (old @glides).get(other))
  }

  before = @goal(position, dealt)
  goal = after(before, move, is_flipped)

  // A key that's held down would otherwise start the same glide again and again.
  if goal == before { return }
  @glides[position] = Glide { from: @pose(position, dealt).nearest_to(goal), goal }
}

// Takes each horn a further share of its way.
pub fn Handling.advance(edit self, share: F64) {
  claim every position: Int {
    identical(@glides.get(position)?.goal, (old @glides).get(position)?.goal)
  }

  for _, edit glide in @glides { glide.progress = min(1.0, glide.progress + share) }
}
