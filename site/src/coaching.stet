// What Humphrey says in a practice.
import ./rules/climb { Step }
import ./rules/marking { Answer }
import ./rules/practice { Practice, climb_of, is_pass }
import ./rules/skill { Skill }

// `marked` has the answers whose verdicts are in.
pub fn remark(practice: Practice, marked: [Answer]) -> Text {
  skill = practice.skill
  before = climb_of(skill, marked[..practice.card.round])
  answer = marked.get(practice.card.round) else return hint(skill, before.step)
  after = climb_of(skill, marked)
  if after.is_mastered() { return "Mastered! The squirrel and I are very proud." }
  if practice.is_complete() { return "That's fifteen holes. Even the elm needs a rest." }
  if after.step > before.step { return "Up a step! The next horns will be harder to read." }
  if after.step < before.step { return "Down a step. I've had worse from a tree." }
  if not is_pass(skill, answer) { return "A miss. Shake your mane, and start a new run." }
  if answer.is_perfect() { return "A pass! Keep the run going." }
  "That was the wrong turn, but the horn fits, so it's a pass."
}

table hint(skill: Skill, step: Step) -> Str {
  :twist   | 1 => "Lay the horn along the hole first. If it fits, its gold leans as the dots do. Then mind the turn."
  :twist   | 2 => "Lay the horn along the hole first. If it fits, its stripes and the grooves lean opposite ways."
  :twist   | _ => "Stand a horn on end. If its stripes climb to the right, it comes out anticlockwise."
  :ridges  | 1 => "Count the ridges from one gold stripe to the next, in the hole and on each horn."
  :ridges  | 2 => "No dots now, but the gold is still in the hole. Count from gold to gold."
  :ridges  | _ => "Leaning changes a lot about a horn, but never how many ridges it has."
  :spacing | 1 => "Only the gaps between the ridges differ. Are the hole's close, medium or wide?"
  :spacing | 2 => "A horn that leans looks shorter, so count its ridges from base to tip."
  :spacing | _ => "They're all the same length, so the more stripes, the closer the spacing."
  :taper   | 1 => "Every horn has the same base, so compare how thick they are halfway along."
  :taper   | 2 => "Each horn has its own spacing and its own taper. Check one against the other."
  :taper   | _ => "A horn that leans looks stouter than it is. Let the spacing settle it."
}
