// What was right and wrong about an answer, and the totals for the results.
import ./horn { Horn, Turn, way_out }

pub table Family | label: Str {
  twist          | "Twist"
  shape          | "Shape"
}

pub table Mistake | family: Family | label: Str {
  mirror          | :twist         | "Mirror-image horn"
  turn            | :twist         | "Turned the wrong way"
  spacing         | :shape         | "Wrong spacing"
  taper           | :shape         | "Wrong taper"
  ridges          | :shape         | "Wrong ridge count"
}

// Left and right are matters of twist, and nothing else is.
claim every mistake: Mistake { (mistake.family == :twist) == (mistake is :mirror | :turn) }

// `position` is where the chosen horn lay in its group.
pub data Answer { hole: Horn, position: Int, horn: Horn, turn: Turn }

// What each mistake means. It's kept apart from `Answer.has`, so that a slip can't change both.
spec fn was_made(answer: Answer, mistake: Mistake) -> Bool {
  (horn, hole) = (answer.horn, answer.hole)
  match mistake {
    :mirror => (horn.hand == :right) != (hole.hand == :right)
    :turn => horn.hand == hole.hand and (answer.turn == :clockwise) == (hole.hand == :right)
    :spacing => Horn { ..hole, spacing: horn.spacing } != hole
    :taper => Horn { ..hole, taper: horn.taper } != hole
    :ridges => Horn { ..hole, ridges: horn.ridges } != hole
  }
}

spec fn was_right(answer: Answer, family: Family) -> Bool {
  (horn, hole) = (answer.horn, answer.hole)
  match family {
    :twist => horn.hand == hole.hand and (answer.turn == :anticlockwise) == (hole.hand == :right)
    :shape => Horn { ..horn, hand: hole.hand } == hole
  }
}

// The turn is marked against the hole, since that's what a horn has to come out of. A mirror image
// binds before it can be turned out, so its turn isn't marked.
pub fn Answer.has(self, mistake: Mistake) -> Bool {
  claim result == was_made(self, mistake)

  match mistake {
    :mirror => @horn.hand != @hole.hand
    :turn => @horn.hand == @hole.hand and @turn != way_out(@hole.hand)
    :spacing => @horn.spacing != @hole.spacing
    :taper => @horn.taper != @hole.taper
    :ridges => @horn.ridges != @hole.ridges
  }
}

pub fn Answer.mistakes(self) -> List<Mistake> {
  // Each mistake that was made is named once, and no other is.
  claim every mistake: Mistake {
    result.count(named => named == mistake) == if was_made(self, mistake) { 1 } else { 0 }
  }

  Mistake.all.filter(mistake => @has(mistake))
}

pub fn Answer.is_right_about(self, family: Family) -> Bool {
  // The twist is marked without regard to the shape, and the shape without regard to the twist.
  claim result == was_right(self, family)

  Mistake.all.all(mistake => mistake.family != family or not @has(mistake))
}

pub fn Answer.is_perfect(self) -> Bool {
  claim result == (@horn == @hole and (@turn == :anticlockwise) == (@hole.hand == :right))

  @is_right_about(:twist) and @is_right_about(:shape)
}

pub fn times_made(answers: [Answer], mistake: Mistake) -> Int {
  claim result == answers.count(answer => was_made(answer, mistake))

  answers.count(answer => answer.has(mistake))
}

pub fn times_right(answers: [Answer], family: Family) -> Int {
  claim result == answers.count(answer => was_right(answer, family))

  answers.count(answer => answer.is_right_about(family))
}

pub fn score(answers: [Answer]) -> Int {
  claim result == answers.count(answer => was_right(answer, :twist) and was_right(answer, :shape))

  answers.count(answer => answer.is_perfect())
}

// The lowest wins a tie.
spec fn rank(mistake: Mistake) -> Int {
  match mistake {
    :mirror => 1
    :turn => 2
    :ridges => 3
    :taper => 4
    :spacing => 5
  }
}

// A wrong taper always comes with a wrong spacing, and so does a sapling's wrong ridge count. So
// spacing is last, or it would hide them.
const tie_order: List<Mistake> = [:mirror, :turn, :ridges, :taper, :spacing]

// The mistake that was made most often.
pub fn commonest_mistake(answers: [Answer]) -> Mistake? {
  claim (result is none) == answers.all(answer => answer.is_perfect())
  claim if result is some(commonest) {
    times_made(answers, commonest) > 0
      and every other: Mistake { times_made(answers, other) <= times_made(answers, commonest) }
  }

  claim if result is some(commonest) {
    every other: Mistake {
      if rank(other) < rank(commonest) {
        times_made(answers, other) < times_made(answers, commonest)
      }
    }
  }

  worst = try tie_order.min_by(mistake => -times_made(answers, mistake))
  if times_made(answers, worst) > 0 { worst } else { none }
}

// Someone who always got the twist right is never blamed for it, in a count or in the advice,
// whatever else went wrong. The same goes for the shape.
pub proof fn blames_only_what_went_wrong(answers: [Answer], family: Family) {
  require answers.all(answer => was_right(answer, family))

  claim times_right(answers, family) == answers.size
  claim every mistake: Mistake {
    if mistake.family == family {
      times_made(answers, mistake) == 0 and commonest_mistake(answers) != mistake
    }
  }
}

// A hole that isn't counted as correct always has a mistake of that family to show for it. If
// that's the twist, it has just one, so that no misreading is counted twice.
pub proof fn explains_every_lost_mark(answers: [Answer]) {
  claim answers.size - times_right(answers, :twist)
    == times_made(answers, :mirror) + times_made(answers, :turn)
  claim answers.size - times_right(answers, :shape)
    <= times_made(answers, :spacing) + times_made(answers, :taper) + times_made(answers, :ridges)
}
