import ../helpers/eye { every_horn }

const hole = Horn { hand: :right, ridges: 3, spacing: :medium, taper: :even }

fn tried(horn: Horn, turn: Turn?) -> Trial {
  Trial(hole, Candidate { horn, pose: Pose { heading: 500.0, tilt: -40.0 } }, turn)
}

fn at_end(trial: Trial) -> Stance { trial.stance_at(trial.seconds()) }

expect tried(hole, none).outcome() == :fits
expect tried(hole, Turn.anticlockwise).outcome() == :comes_out
expect tried(hole, Turn.clockwise).outcome() == :tightens
expect tried(hole.mirrored(), Turn.anticlockwise).outcome() == :binds

test "each outcome leaves the horn where its name says" {
  expect at_end(tried(hole, none)).protrusion == 0.0
  expect at_end(tried(hole, Turn.anticlockwise)).protrusion > 60.0
  expect at_end(tried(hole, Turn.clockwise)).protrusion < 0.0
  expect at_end(tried(hole.mirrored(), none)).protrusion
    == fit.stopping_point(hole.mirrored(), hole)
}

test "the horn never jumps, and spins the way that it's said to be turning" (
  horn: Horn,
  is_own_hole: Bool,
  turn: Turn?,
) {
  trial = Trial(if is_own_hole { horn } else { hole }, Candidate { horn, pose: Pose {} }, turn)
  for frame in 0..300 {
    (now, next) = (trial.stance_at(F64(frame) / 60.0), trial.stance_at(F64(frame + 1) / 60.0))
    expect (next.protrusion - now.protrusion).abs() < 2.0
    spun = fit.spin_at(horn, next.protrusion) - fit.spin_at(horn, now.protrusion)
    if now.turning is some(turning) { expect spun * turning.sign >= 0.0 }
  }
}

// The deepest that any spot on the horn is into the wood.
fn deepest_bite(trial: Trial, protrusion: F64) -> F64 {
  var deepest = 0.0
  for along in 0..120 {
    for degrees in 0..360 by 10 {
      around = F64(degrees).to_radians()
      deepest = max(deepest, fit.bite(trial.horn, trial.hole, protrusion, F64(along), around))
    }
  }

  deepest
}

// A groove is 3.6 deep at the base.
test "a wrong horn stops against the wood, and neither short of it nor a groove's depth into it" {
  set_time_limit(120s)
  for horn in every_horn().filter(horn => not horn.matches(hole)) {
    trial = tried(horn, none)
    expect 0.8 < deepest_bite(trial, at_end(trial).protrusion) < 2.4
  }
}
