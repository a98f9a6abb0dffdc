import ./horn { way_out }

// Answers this hole with the horn that fits or the one after it, and with the hole's own turn.
fn give(edit practice: Practice, is_fitting: Bool) -> Bool {
  dealt = practice.puzzle()
  position = (dealt.answer() + if is_fitting { 0 } else { 1 }) % dealt.candidates.size
  practice.answer(position, way_out(dealt.hole.hand))
}

// Plays passes and misses that are written as in "+-+", and stays at the last one's verdict.
fn played(skill: Skill, marks: Str) -> Practice {
  var practice = Practice(skill, 41)
  for mark in marks.bytes {
    practice.advance()
    expect give(edit practice, mark == '+')
  }

  practice
}

test "a practice ends at mastery or after 15 holes, and not before" {
  skill = Skill.all[each(0..4)]
  for (marks, mastered_in, highest) in [
    ("+++++++", some(7), 3),
    ("++++++-+++++", some(12), 3),
    ("+-+++-+++++++", some(13), 3),
    ("--------+++++++", some(15), 3),
    ("++++-++-++-++++", none, 3),
    ("-------------++", none, 1),
    ("++-------------", none, 2),
  ] {
    expect not played(skill, marks.first_bytes(marks.size - 1)).is_complete()
    var practice = played(skill, marks)
    expect practice.is_complete() and practice.mastered_in() == mastered_in
    expect practice.highest_step() == highest
    practice.advance()
    expect practice.card.round == marks.size - 1 and not give(edit practice, true)
  }
}

test "the wrong turn is a miss in Left and right, and in no other skill" (skill: Skill, seed: u32) {
  var practice = Practice(skill, seed)
  dealt = practice.puzzle()
  expect practice.answer(dealt.answer(), way_out(dealt.hole.mirrored().hand))
  expect is_pass(skill, practice.card.answers[0]) == (skill != :twist)
}

test "horns lean as at their step's level, and lie still until the next hole" (
  skill: Skill,
  seed: u32,
) {
  var practice = Practice(skill, seed)
  for most in [0.0, 0.0, 28.0, 28.0, 40.0, 40.0, 40.0] {
    practice.advance()
    dealt = practice.puzzle()
    for candidate in dealt.candidates { expect 0.4 * most <= candidate.pose.tilt.abs() <= most }

    expect give(edit practice, true) and practice.puzzle() == dealt
  }
}

test "every wrong horn binds, and the fitting one doesn't" (skill: Skill, seed: u32) {
  is_fitting = each(false, true)
  var practice = Practice(skill, seed)
  expect give(edit practice, is_fitting)
  expect practice.trial().outcome() == if is_fitting { :comes_out } else { :binds }
}

test "a practice comes back from its progress at every step" (
  skill: Skill,
  seed: u32,
  passes: List<Bool>,
) {
  var practice = Practice(skill, seed)
  expect Practice.resume(practice.progress()) is none
  for is_fitting in passes {
    if practice.is_complete() { break }
    expect give(edit practice, is_fitting)
    expect Practice.resume(practice.progress()) == practice
    practice.advance()
    expect Practice.resume(practice.progress()) == practice
  }
}

// The holes at which a practice could be, with these marks and then some more choices.
fn possible_rounds(marks: Str, more: [Int] = []) -> List<Int> {
  kept = played(:twist, marks).progress()
  choices = kept.choices + more.map(position => Choice { position, turn: :clockwise })
  rounds = [Int.min_value(), Int.max_value()] + List.filled_by(18, i => i - 1)
  rounds.filter(round => Practice.resume(PracticeProgress { ..kept, round, choices }) is not none)
}

test "progress that no practice could have made is refused" {
  expect possible_rounds("") == [] and possible_rounds("+-") == [1, 2]
  expect possible_rounds("", more: [1]) == [0, 1] and possible_rounds("", more: [each(-1, 2)]) == []
  expect possible_rounds("+++++++") == [6] and possible_rounds("+++++++", more: [0]) == []
  expect possible_rounds("-".repeat(15)) == [14]
  expect possible_rounds("-".repeat(15), more: [0]) == []
}

test "a practice continues itself and its own past, and nothing else" {
  answered = played(:ridges, "+")
  var gone_on = answered
  gone_on.advance()

  others = [played(:ridges, "-"), Practice(:ridges, 42), Practice(:spacing, 41)]
  expect [Practice(:ridges, 41), answered, gone_on].all(earlier => gone_on.continues(earlier))
  expect not answered.continues(gone_on) and not others.any(other => gone_on.continues(other))
}
