// What was right and wrong about an answer, and the totals for the results.
import ./horn { Horn, Turn, way_out }

pub table Family | label: Str {
  twist          | "Twist"
  shape          | "Shape"
}

pub table Mistake | family: Family | label: Str {
  mirror          | :twist         | "Mirror-image horn"
  turn            | :twist         | "Turned the wrong way"
  spacing         | :shape         | "Wrong spacing"
  taper           | :shape         | "Wrong taper"
  ridges          | :shape         | "Wrong ridge count"
}

// `position` is where the chosen horn lay in its group.
pub data Answer { hole: Horn, position: Int, horn: Horn, turn: Turn }

// The turn is marked against the hole, since that's what a horn has to come out of.
pub fn Answer.has(self, mistake: Mistake) -> Bool {
  match mistake {
    :mirror => @horn.hand != @hole.hand
    :turn => @turn != way_out(@hole.hand)
    :spacing => @horn.spacing != @hole.spacing
    :taper => @horn.taper != @hole.taper
    :ridges => @horn.ridges != @hole.ridges
  }
}

pub fn Answer.mistakes(self) -> List<Mistake> { Mistake.all.filter(mistake => @has(mistake)) }

pub fn Answer.is_right_about(self, family: Family) -> Bool {
  // The twist is marked without regard to the shape, and the shape without regard to the twist.
  claim result == match family {
    :twist => @horn.hand == @hole.hand and (@turn == :anticlockwise) == (@hole.hand == :right)
    :shape => Horn { ..@horn, hand: @hole.hand } == @hole
  }

  Mistake.all.all(mistake => mistake.family != family or not @has(mistake))
}

pub fn Answer.is_perfect(self) -> Bool {
  claim result == (@horn == @hole and (@turn == :anticlockwise) == (@hole.hand == :right))

  @is_right_about(:twist) and @is_right_about(:shape)
}

pub fn times_made(answers: [Answer], mistake: Mistake) -> Int {
  answers.count(answer => answer.has(mistake))
}

pub fn times_right(answers: [Answer], family: Family) -> Int {
  answers.count(answer => answer.is_right_about(family))
}

pub fn score(answers: [Answer]) -> Int { answers.count(answer => answer.is_perfect()) }

// The first of the mistakes that were made most often.
pub fn commonest_mistake(answers: [Answer]) -> Mistake? {
  worst = try Mistake.all.min_by(mistake => -times_made(answers, mistake))
  if times_made(answers, worst) > 0 { worst } else { none }
}
