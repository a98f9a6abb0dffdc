const hole = Horn { hand: :right, ridges: 3, spacing: :medium, taper: :even }

fn answer(horn: Horn, turn: Turn = :anticlockwise) -> Answer {
  Answer { hole, position: 0, horn, turn }
}

const wider = Horn { ..hole, spacing: :wide, taper: :stout }

expect answer(hole).mistakes() == []
expect answer(hole, turn: :clockwise).mistakes() == [:turn]
expect answer(hole.mirrored()).mistakes() == [:mirror]
expect answer(hole.mirrored(), turn: :clockwise).mistakes() == [:mirror]
expect answer(wider).mistakes() == [:spacing, :taper]
expect answer(Horn { ..hole, ridges: 2 }).mistakes() == [:ridges]

test "the totals keep twist and shape apart" {
  answers = [
    answer(hole),
    answer(hole, turn: :clockwise),
    answer(hole.mirrored(), turn: :clockwise),
    answer(wider.mirrored()),
    answer(Horn { ..hole, spacing: :close }),
    answer(hole, turn: :clockwise),
  ]
  expect Mistake.all.map(mistake => times_made(answers, mistake)) == [2, 2, 2, 1, 0]
  expect times_right(answers, :twist) == 2
  expect times_right(answers, :shape) == 4
  expect score(answers) == 1
  expect commonest_mistake(answers) == Mistake.mirror
  expect commonest_mistake(answers[..2]) == Mistake.turn
  expect commonest_mistake(answers[..1]) is none
}
