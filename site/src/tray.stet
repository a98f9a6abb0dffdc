// How the horns in the group are lying. None of this changes the answer.
import ./frames
import ./rules/pose { Pose }
import ./rules/trial { eased }

const seconds_to_flip = 0.9

pub var is_flipped = false

// This goes from 0 to 1 as the horns turn end for end.
var progress = 0.0

pub fn flip() { @is_flipped = not @is_flipped }

pub fn reset() {
  @is_flipped = false
  @progress = 0.0
}

// The pose in which a horn is shown, given the one in which it was dealt.
pub fn pose_of(dealt: Pose) -> Pose {
  dealt.toward(dealt.end_for_end(), eased(@progress, 0.0, 1.0))
}

task swing {
  restart on @is_flipped

  goal = if @is_flipped { 1.0 } else { 0.0 }
  if frames.prefers_stillness() { @progress = goal }
  var clock = await frames.Ticker()
  while @progress != goal {
    step = (await clock.tick()) / seconds_to_flip
    @progress = goal.clamp(@progress - step, @progress + step)
  }
}
