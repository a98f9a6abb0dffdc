// The names and sentences that the page shows.
import ./rules/game { Round, hole_count }
import ./rules/horn { Horn, way_out }
import ./rules/marking { Answer, Family, Mistake }
import ./rules/trial { Trial }

pub const letters = ["A", "B", "C", "D", "E", "F"]

// Whose hole each one is. The last of them is still stuck.
pub const unicorns = ["Clover", "Bramble", "Juniper", "Thistle", "Marigold", "Humphrey"]

pub fn question(round: Round) -> Text {
  if round == hole_count - 1 { return "Which horn is just like Humphrey's?" }
  "Which horn made {unicorns[round]}'s hole?"
}

// What Humphrey says, before a hole's verdict or after it.
pub fn remark(round: Round, verdict: Answer?) -> Text {
  answer = verdict else return pleas[round]
  if answer.is_perfect() { return praise[round] }
  if answer.has(:mirror) {
    return "That one twists the other way. Even I can see it, and I'm facing a tree."
  }

  if not answer.is_right_about(:shape) {
    return "I heard that crunch from here. Have another look at the ridges."
  }

  if round == hole_count - 1 { return "Ow. Ow! Other way!" }
  "Tighter? Please get that out of your system before my turn."
}

const pleas = [
  "I'm Humphrey, and I'm stuck. The other five were pulled out, and their horns got muddled. Practise on their holes first, please.",
  "In our defence, the tree came out of nowhere.",
  "Count the ridges from one gold stripe to the next. I've had time to think about this.",
  "Turn a horn end for end, and it still twists the same way. Try it.",
  "No hurry. A squirrel has started keeping things in my ear.",
  "My turn! A woodpecker has surveyed my hole. Find the horn like mine, and do think about the turn.",
]

const praise = [
  "Clover has her horn back! There's hope for me yet.",
  "That sounded like a fit. I can't really look round.",
  "Beautifully done. Have you unscrewed many unicorns?",
  "Thistle is thrilled. That's her thrilled face.",
  "Lovely. Now, I don't like to make a fuss…",
  "That's the one! That's the way! Quickly, before you forget!",
]

// The hand, the ridge count, the spacing and the taper.
pub fn describe(horn: Horn) -> Text {
  "{horn.hand.label}, {horn.ridges} {horn.spacing.name} ridges, {horn.taper.name}"
}

// `fitting` is the position of the horn that made the hole.
pub fn headline(answer: Answer, fitting: Int) -> Text {
  if answer.is_perfect() { return "A perfect fit, and out it comes!" }
  if answer.position == fitting { return "The correct horn, but that way tightens it." }
  "Horn {letters[answer.position]} binds. It was horn {letters[fitting]}."
}

// What was right or wrong about one side of an answer.
pub fn explain(answer: Answer, family: Family) -> Text {
  mistakes = answer.mistakes().filter(mistake => mistake.family == family)
  if not mistakes.is_empty() {
    return mistakes.map(mistake => fault(answer, mistake)).join(" ")
  }

  hole = answer.hole
  match family {
    :twist => "It's {hole.hand.label}, and comes out {way_out(hole.hand).name}."
    :shape => "The ridge count, spacing and taper all agree."
  }
}

fn fault(answer: Answer, mistake: Mistake) -> Text {
  (horn, hole) = (answer.horn, answer.hole)
  true_turn = "The way out is {way_out(hole.hand).name}."
  match mistake {
    :mirror => "Your horn is {horn.hand.label}, but the hole is {hole.hand.label}. {true_turn}"
    :turn => true_turn
    :spacing if horn.spacing.gap < hole.spacing.gap => "Its ridges are too close together."
    :spacing => "Its ridges are too far apart."
    :taper if horn.taper.power < hole.taper.power => "It's too stout."
    :taper => "It's too slender."
    :ridges => "It has {horn.ridges} ridges, and the hole has {hole.ridges}."
  }
}

// The caption for a trial that has ended.
pub fn outcome(trial: Trial, position: Int) -> Text {
  match trial.outcome() {
    :binds => "Horn {letters[position]} binds where it's red. Its gold should follow the dots."
    :fits => "Horn {letters[position]} goes all the way home."
    :comes_out => "Horn {letters[position]} fits, and unscrews {way_out(trial.hole.hand).name}."
    :tightens => "Horn {letters[position]} fits, but that turn only drives it deeper."
  }
}

// A tip about whatever went wrong most often.
pub fn advice(answers: [Answer]) -> Text {
  claim result
    == if marking.commonest_mistake(answers) is some(mistake) { tip(mistake) } else { no_slips }

  tip(marking.commonest_mistake(answers) else return no_slips)
}

const no_slips = "Not one slip. You have a true eye for a spiral."

table tip(mistake: Mistake) -> Str {
  :mirror  => "Mirror images caught you out. The cutaway shows the far wall, so its grooves lean the opposite way from the stripes on the matching horn."
  :turn    => "The turn caught you out. A right-handed horn comes out anticlockwise, like a jam jar's lid, and a left-handed one clockwise."
  :spacing => "Spacing caught you out. A horn that leans toward you looks shorter, so count its ridges from base to tip."
  :taper   => "Taper caught you out. Every horn has the same base, so compare how thick they are halfway along."
  :ridges  => "Ridge counts caught you out. Count from one gold stripe to the next."
}

// A tip never blames the twist for a mistake of shape, or the shape for a mistake of twist.
claim every mistake: Mistake {
  every family: Family {
    speaks_of(tip(mistake), family) == (mistake.family == family)
  }
}

spec fn speaks_of(text: Str, family: Family) -> Bool {
  terms = match family {
    :twist => ["Mirror", "mirror", "handed", "clockwise", "Twist", "twist", "turn"]
    :shape => ["Spacing", "spacing", "Taper", "taper", "Ridge", "ridge"]
  }

  terms.any(term => text.contains(term))
}
