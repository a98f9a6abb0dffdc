fn passes_of(marks: Str) -> List<Bool> { marks.bytes.map(mark => mark == '+') }

// The step at which each hole is played, and whether the last of them masters the skill.
fn played(marks: Str) -> (Text, Bool) {
  passes = passes_of(marks)
  steps = List.filled_by(passes.size, i => "{Climb.of(passes[..i]).step}")
  (steps.join(""), Climb.of(passes).is_mastered())
}

test played {
  ""                => ("", false)
  "++++++"          => ("112233", false)
  "+++++++"         => ("1122333", true)
  "++++++-+++++"    => ("112233322333", true)
  "+-+++-+++++++"   => ("1111221122333", true)
  "--------+++++++" => ("111111111122333", true)
  "++++-++-++-++++" => ("112232232232233", false)
  "-------------++" => ("111111111111111", false)
}

test "a miss or a change of step restarts the run" {
  passes = passes_of("+-+++-++++++-")
  expect List.filled_by(13, i => Climb.of(passes[..=i]).run)
    == [1, 0, 1, 0, 1, 0, 1, 0, 1, 0, 1, 2, 0]
}
