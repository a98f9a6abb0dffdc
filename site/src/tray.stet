// How the horns in the group are lying. None of this changes the answer.
import ./frames
import ./rules/easing { eased }
import ./rules/handling { Handling, Move }
import ./rules/pose { Pose }

const seconds_to_flip = 0.9
const seconds_to_move = 0.5

pub var is_flipped = false

// This goes from 0 to 1 as the horns turn end for end.
var progress = 0.0

var handled = Handling()
pub live has_moved = @handled.has_moved()

pub fn flip() { @is_flipped = not @is_flipped }

pub fn move(position: Int, dealt: Pose, how: Move) {
  @handled.move(position, dealt, how, @is_flipped)
  if frames.prefers_stillness() { @handled.advance(1.0) }
}

pub fn reset() {
  @is_flipped = false
  @progress = 0.0
  @handled = Handling()
}

// The pose in which a horn is shown, given the one in which it was dealt.
pub fn pose_of(position: Int, dealt: Pose) -> Pose {
  pose = @handled.pose(position, dealt)
  pose.toward(pose.end_for_end(), eased(@progress, 0.0, 1.0))
}

task glide {
  run while @handled.is_moving()

  var clock = await frames.Ticker()
  loop {
    step = await clock.tick()
    @handled.advance(step / seconds_to_move)
  }
}

task swing {
  restart on @is_flipped

  goal = if @is_flipped { 1.0 } else { 0.0 }
  if frames.prefers_stillness() { @progress = goal }
  var clock = await frames.Ticker()
  while @progress != goal {
    step = (await clock.tick()) / seconds_to_flip
    @progress = goal.clamp(@progress - step, @progress + step)
  }
}
