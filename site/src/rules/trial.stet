// A horn's attempt on a hole, from moment to moment: it swings into line, screws in as far as it
// can, and if it gets home is turned the way that the player said.
import ./easing { eased, pulse }
import ./fit
import ./horn { Horn, Turn, way_in, way_out }
import ./pose { Pose }
import ./puzzle { Candidate }
import ./surface { length }

pub type Outcome = binds | fits | comes_out | tightens

// The second at which each part of a trial ends.
pub const lined_up = 0.8
pub const arrived = 2.6
pub const rested = 3.3
const turned = 4.7

// How much of a horn is outside once it has been unscrewed, and once it has been overtightened.
const unscrewed = 62.0
const overtightened = -1.2

// `turn` is none for a horn that's only being tried for size.
pub type Trial {
  pub readonly hole: Horn,
  pub readonly horn: Horn,
  pub readonly turn: Turn?,
  start: Pose,
  stop: F64,
}
  // The horn stops where it binds in this hole.
  claim identical(@stop, fit.stopping_point(@horn, @hole))

// `approach` goes from 0 to 1 as the horn swings into line, and `strain` from 0 to 1 and back while
// it's being forced. `turning` is the way that it's being turned, if it is.
pub data Stance {
  pose: Pose = Pose {},
  approach: F64 = 1.0,
  protrusion: F64 = 0.0,
  strain: F64 = 0.0,
  turning: Turn? = none,
}

pub fn Trial.new(hole: Horn, candidate: Candidate, turn: Turn?) -> Trial {
  start = candidate.pose.nearest_to(Pose {})
  Trial { hole, horn: candidate.horn, turn, start, stop: fit.stopping_point(candidate.horn, hole) }
}

pub fn Trial.outcome(self) -> Outcome {
  // A horn that got home comes out just when it's turned the way that's marked correct.
  claim (result == :binds) == (@stop > 0.0)
  claim if result != :binds {
    result == match (@turn, @hole.hand) {
      (none, _) => Outcome.fits
      (some(:anticlockwise), :right) | (some(:clockwise), :left) => Outcome.comes_out
      else => Outcome.tightens
    }
  }

  if @stop > 0.0 { return :binds }
  turn = @turn else return :fits
  if turn == way_out(@hole.hand) { :comes_out } else { :tightens }
}

pub fn Trial.seconds(self) -> F64 {
  if @outcome() is :binds | :fits { rested } else { turned }
}

pub fn Trial.stance_at(self, seconds: F64) -> Stance {
  if seconds < lined_up {
    approach = eased(seconds, 0.0, lined_up)
    return Stance { pose: @start.toward(Pose {}, approach), approach, protrusion: length }
  }

  if seconds < arrived {
    protrusion = length + (@stop - length) * eased(seconds, lined_up, arrived)

    // A horn goes in by its own thread, whatever the hole's is.
    return Stance { protrusion, turning: way_in(@horn.hand) }
  }

  share = eased(seconds, rested, turned)
  match @outcome() {
    :binds => Stance { protrusion: @stop, strain: pulse(seconds, arrived, rested) }
    _ if seconds < rested => Stance {}
    :fits => Stance {}
    :comes_out => Stance { protrusion: unscrewed * share, turning: @turn }
    :tightens => Stance {
      protrusion: overtightened * share,
      strain: pulse(seconds, rested, turned),
      turning: @turn,
    }
  }
}
