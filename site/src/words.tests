import ./helpers/eye { every_horn }
import ./rules/game { Game, OakNumber }
import ./rules/horn { Turn }
import ./rules/puzzle { Level }

const hole = Horn { hand: :left, ridges: 3, spacing: :medium, taper: :even }

fn shape_of(horn: Horn) -> Text {
  explain(Answer { hole, position: 0, horn, turn: :clockwise }, :shape)
}

expect shape_of(hole.mirrored()) == "The ridge count, spacing and taper all agree."
expect shape_of(Horn { ..hole, ridges: 4 }) == "It has 4 ridges, and the hole has 3."

expect shape_of(Horn { ..hole, spacing: :close, taper: :stout })
  == "Its ridges are too close together. It's too stout."

expect shape_of(Horn { ..hole, spacing: :wide, taper: :slender })
  == "Its ridges are too far apart. It's too slender."

fn advice_for(horn: Horn, turn: Turn = :clockwise) -> Text {
  advice([Answer { hole, position: 0, horn, turn }])
}

test "the advice names the mistake that was made" {
  expect advice_for(hole).starts_with("Not one slip.")
  expect advice_for(hole.mirrored()).starts_with("Mirror images caught you out.")
  expect advice_for(Horn { ..hole, spacing: :wide }).starts_with("Spacing caught you out.")
  expect advice_for(Horn { ..hole, taper: :stout }).starts_with("Taper caught you out.")
  expect advice_for(Horn { ..hole, ridges: 2 }).starts_with("Ridge counts caught you out.")
  expect advice_for(hole, turn: :anticlockwise)
    .starts_with("The turn caught you out. A right-handed horn comes out anticlockwise,")
}

// Plays a whole oak. Each hole is answered perfectly, unless it has a guess.
fn played(level: Level, number: OakNumber, guesses: [(u8, Turn)?]) -> List<Answer> {
  var oak = Game(level, number)
  for round in 0..hole_count {
    oak.advance()
    (position, turn) = match guesses.get(round) {
      some(some((guess, turn))) => (Int(guess) % oak.puzzle().candidates.size, turn)
      else => (oak.puzzle().answer(), way_out(oak.puzzle().hole.hand))
    }

    expect oak.answer(position, turn)
  }

  oak.card.answers
}

test "a sapling's advice is never about horns that lean" (
  number: OakNumber,
  guesses: List<(u8, Turn)?>,
) {
  expect tip(:spacing).contains("horn that leans")
  expect not advice(played(:sapling, number, guesses)).contains("horn that leans")
}

test "every tip can come up in an oak that's really dealt" {
  var given = Set<Text>()
  for number in 1..=20 {
    for position in 0..4 {
      for turn in Turn.all {
        given.add(advice(played(:old, number, [(u8(position), turn)])))
      }
    }
  }

  expect Mistake.all.filter(mistake => not given.has(tip(mistake))) == []
}

fn every_answer() -> List<Answer> {
  every_horn().flat_map(made => every_horn().flat_map(horn => {
    Turn.all.map(turn => Answer { hole: made, position: 0, horn, turn })
  }))
}

test "what's said about the twist depends on the hands and the turn, and never on the shape" {
  for answer in every_answer() {
    said = match (answer.hole.hand, answer.horn.hand, answer.turn) {
      (:left, :left, :clockwise) => "It's left-handed, and comes out clockwise."
      (:left, :left, :anticlockwise) => "The way out is clockwise."
      (:left, :right, _) =>
        "Your horn is right-handed, but the hole is left-handed. The way out is clockwise."
      (:right, :right, :anticlockwise) => "It's right-handed, and comes out anticlockwise."
      (:right, :right, :clockwise) => "The way out is anticlockwise."
      (:right, :left, _) =>
        "Your horn is left-handed, but the hole is right-handed. The way out is anticlockwise."
    }

    expect explain(answer, :twist) == said
  }
}

test "what's said about the shape never depends on the twist" {
  for answer in every_answer() {
    untwisted = Answer {
      hole: Horn { ..answer.hole, hand: :left },
      position: 0,
      horn: Horn { ..answer.horn, hand: :left },
      turn: :clockwise,
    }

    expect explain(answer, :shape) == explain(untwisted, :shape)
  }
}

test "Humphrey only complains about what really went wrong" {
  for answer in every_answer() {
    is_way_out = (answer.turn == :clockwise) == (answer.hole.hand == :left)
    start = if answer.horn.hand != answer.hole.hand {
      "That one twists the other way."
    } else if answer.horn != answer.hole {
      "I heard that crunch"
    } else if is_way_out {
      "That's the one!"
    } else {
      "Ow. Ow! Other way!"
    }

    expect remark(5, answer).starts_with(start)
  }
}
