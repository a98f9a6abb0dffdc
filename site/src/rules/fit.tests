import ../helpers/eye { every_horn }

test "a horn goes all the way into its own hole, and never touches the wood on the way" {
  for horn in every_horn() {
    expect stopping_point(horn, horn) == 0.0
    for protrusion in [0.0, 7.0, 33.0, 90.0] {
      for along in 0..120 {
        expect bite(horn, horn, protrusion, F64(along), F64(along)) < 1e-9
      }
    }
  }
}

test "every horn that doesn't match a hole binds, with enough left outside to see" {
  set_time_limit(120s)
  for hole in every_horn() {
    for horn in every_horn().filter(horn => not horn.matches(hole)) {
      expect 3.0 < stopping_point(horn, hole) < 70.0
    }
  }
}

test "a stout horn binds sooner than a slender one" {
  hole = Horn { hand: :left, ridges: 3, spacing: :close, taper: :slender }
  wider = Horn { ..hole, spacing: :wide }
  expect stopping_point(Horn { ..wider, taper: :stout }, hole) > stopping_point(wider, hole) + 10.0
}
