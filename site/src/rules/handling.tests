const leaning = Pose { heading: 300.0, tilt: -17.0 }

// Where these moves leave a horn that was dealt leaning, with no time between them.
fn left_by(moves: [Move]) -> Pose {
  var handling = Handling()
  for move in moves { handling.move(0, leaning, move, false) }
  handling.advance(1.0)
  handling.pose(0, leaning)
}

expect left_by([:along]) == Pose { heading: 0.0, tilt: 0.0 }
expect left_by([:upright]) == Pose { heading: 90.0, tilt: 0.0 }
expect left_by([:toward, :toward]) == Pose { heading: 300.0, tilt: 13.0 }
expect left_by([:upright, :away]) == Pose { heading: 90.0, tilt: -15.0 }

test "a lean stops at 40 degrees, and presses beyond that aren't owed" {
  expect left_by([:along, :toward, :toward, :toward]).tilt == 40.0
  expect left_by([:away, :away]).tilt == -40.0
  expect left_by([:away, :away, :away, :away, :toward]).tilt == -25.0
}

test "a horn takes the short way round" {
  var handling = Handling()
  handling.move(0, leaning, :along, false)
  handling.advance(0.5)
  expect handling.pose(0, leaning) == Pose { heading: -30.0, tilt: -8.5 }
}

test "a key that's held down doesn't hold the horn back" {
  var handling = Handling()
  for _ in 0..8 {
    handling.move(0, leaning, :upright, false)
    handling.advance(0.125)
  }

  expect not handling.is_moving() and handling.pose(0, leaning) == Pose { heading: 90.0 }
}

type Position = Int where 0 <= it <= 2
type Event = press(Position, Move) | flip | frames(u8)

fn distance(one: Pose, other: Pose) -> F64 { (one.frame().axis - other.frame().axis).length() }

// The model keeps each horn's heading and lean as they're seen, and has no motion.
test "horns never jump, and come to rest where a plain model has them" (events: List<Event>) {
  dealt = [leaning, Pose { heading: 10.0, tilt: 38.0 }, Pose { heading: 181.0 }]
  var handling = Handling(), is_flipped = false
  var model = dealt.map(pose => (pose.heading, F64(pose.tilt)))
  for event in events {
    match event {
      :press(position, move) => {
        before = handling.pose(position, dealt[position])
        handling.move(position, dealt[position], move, is_flipped)
        expect distance(handling.pose(position, dealt[position]), before) < 1e-9
        (heading, lean) = model[position]
        model[position] = match move {
          :along => (0.0, 0.0)
          :upright => (90.0, 0.0)
          :toward => (heading, min(lean + 15.0, 40.0))
          :away => (heading, max(lean - 15.0, -40.0))
        }
      }
      :flip => {
        is_flipped = not is_flipped
        model = model.map(((heading, lean)) => (heading + 180.0, -lean))
      }
      :frames(count) => for _ in 0..count {
        before = copy handling
        handling.advance(0.01)
        for i, pose in dealt {
          expect distance(handling.pose(i, pose), before.pose(i, pose)) < 0.06
        }
      }
    }
  }

  handling.advance(1.0)
  for i, (heading, tilt) in model {
    pose = handling.pose(i, dealt[i])
    expect distance(if is_flipped { pose.end_for_end() } else { pose }, Pose { heading, tilt })
      < 1e-9
  }
}
