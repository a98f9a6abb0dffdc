// The names and sentences that the page shows.
import ./rules/horn { Horn, way_out }
import ./rules/marking { Answer, Family, Mistake }
import ./rules/trial { Trial }

pub const letters = ["A", "B", "C", "D", "E", "F"]

// Whose hole each one is. The last of them is still stuck.
pub const unicorns = ["Clover", "Bramble", "Juniper", "Thistle", "Marigold", "Humphrey"]

// The hand, the ridge count, the spacing and the taper.
pub fn describe(horn: Horn) -> Text {
  "{horn.hand.label}, {horn.ridges} {horn.spacing.name} ridges, {horn.taper.name}"
}

// `fitting` is the position of the horn that made the hole.
pub fn headline(answer: Answer, fitting: Int) -> Text {
  if answer.is_perfect() { return "A perfect fit, and out it comes!" }
  if answer.position == fitting { return "The right horn, but that way tightens it." }
  "Horn {letters[answer.position]} binds. It was horn {letters[fitting]}."
}

// What was right or wrong about one side of an answer.
pub fn explain(answer: Answer, family: Family) -> Text {
  mistakes = answer.mistakes().filter(mistake => mistake.family == family)
  if not mistakes.is_empty() {
    return mistakes.map(mistake => fault(answer, mistake)).join(" ")
  }

  hole = answer.hole
  match family {
    :twist => "It's {hole.hand.label}, and comes out {way_out(hole.hand).name}."
    :shape => "The ridge count, spacing and taper all agree."
  }
}

fn fault(answer: Answer, mistake: Mistake) -> Text {
  (horn, hole) = (answer.horn, answer.hole)
  match mistake {
    :mirror => "Your horn is {horn.hand.label}, but the hole is {hole.hand.label}."
    :turn => "The way out is {way_out(hole.hand).name}."
    :spacing if horn.spacing.gap < hole.spacing.gap => "Its ridges are too close together."
    :spacing => "Its ridges are too far apart."
    :taper if horn.taper.power < hole.taper.power => "It's too stout."
    :taper => "It's too slender."
    :ridges => "It has {horn.ridges} ridges, and the hole has {hole.ridges}."
  }
}

// The caption for a trial that has ended.
pub fn outcome(trial: Trial, position: Int) -> Text {
  match trial.outcome() {
    :binds => "Horn {letters[position]} binds where it's red. Its gold should follow the dots."
    :fits => "Horn {letters[position]} goes all the way home."
    :comes_out => "Horn {letters[position]} fits, and unscrews {way_out(trial.hole.hand).name}."
    :tightens => "Horn {letters[position]} fits, but that turn only drives it deeper."
  }
}
