import ./horn { way_out }

// Answers this hole with the horn that fits or the one after it, and with the hole's own turn.
fn give(edit practice: Practice, is_fitting: Bool) -> Bool {
  dealt = practice.puzzle()
  position = (dealt.answer() + if is_fitting { 0 } else { 1 }) % dealt.candidates.size
  practice.answer(position, way_out(dealt.hole.hand))
}

// Plays passes and misses that are written as in "+-+", and stays at the last one's verdict.
fn played(skill: Skill, marks: Str) -> Practice {
  var practice = Practice(skill, 41)
  for mark in marks.bytes {
    practice.advance()
    expect give(edit practice, mark == '+')
  }

  practice
}

test "a practice ends at mastery or after 15 holes, and not before" {
  skill = Skill.all[each(0..4)]
  for (marks, mastered_in, highest) in [
    ("+++++++", some(7), 3),
    ("++++++-+++++", some(12), 3),
    ("+-+++-+++++++", some(13), 3),
    ("--------+++++++", some(15), 3),
    ("++++-++-++-++++", none, 3),
    ("-------------++", none, 1),
    ("++-------------", none, 2),
  ] {
    expect not played(skill, marks.first_bytes(marks.size - 1)).is_complete()
    var practice = played(skill, marks)
    expect practice.is_complete() and practice.mastered_in() == mastered_in
    expect practice.highest_step() == highest
    practice.advance()
    expect practice.round == marks.size - 1 and not give(edit practice, true)
  }
}

test "the wrong turn is a miss in Left and right, and in no other skill" (skill: Skill, seed: u32) {
  var practice = Practice(skill, seed)
  dealt = practice.puzzle()
  expect practice.answer(dealt.answer(), way_out(dealt.hole.mirrored().hand))
  expect is_pass(skill, practice.answers[0]) == (skill != :twist)
}

test "horns lean as at their step's level, and lie still until the next hole" (
  skill: Skill,
  seed: u32,
) {
  var practice = Practice(skill, seed)
  for most in [0.0, 0.0, 28.0, 28.0, 40.0, 40.0, 40.0] {
    practice.advance()
    dealt = practice.puzzle()
    for candidate in dealt.candidates { expect 0.4 * most <= candidate.pose.tilt.abs() <= most }

    expect give(edit practice, true) and practice.puzzle() == dealt
  }
}

test "every wrong horn binds, and the fitting one doesn't" (skill: Skill, seed: u32) {
  is_fitting = each(false, true)
  var practice = Practice(skill, seed)
  expect give(edit practice, is_fitting)
  expect practice.trial().outcome() == if is_fitting { :comes_out } else { :binds }
}
