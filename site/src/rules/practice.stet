// A practice is up to fifteen holes that try one skill, and that lean more as the player climbs.
//
// Whatever it has in common with an oak is in Scorecard. The rest stays apart, since a practice is
// dealt and saved by its skill, its horns lean by the step, and mastery can end it early.
import json { Json }
import random
import ./climb { Climb, Step, standing }
import ./horn { Horn, Turn }
import ./marking { Answer }
import ./puzzle { Level, Puzzle }
import ./scorecard { Choice, Scorecard, takes_answer }
import ./shelf { Played }
import ./skill { Skill, are_all_different, isolates }
import ./trial { Trial }

pub const most_holes = 15

// The holes are all dealt at the start, so that no answer can change what comes next but its lean.
pub type Practice {
  pub readonly skill: Skill,
  pub readonly seed: u32,
  pub readonly card: Scorecard,
}
  claim @card.puzzles.size == 15 and identical(@card.puzzles, deal(@skill, @seed))
  claim are_all_different(@card.puzzles)
  claim every dealt in @card.puzzles { isolates(@skill, dealt.horns()) }
  // No hole comes after mastery.
  claim not climb_of(@skill, @card.answers[..@card.round]).is_mastered()

pub fn Practice.new(skill: Skill, seed: u32) -> Practice {
  claim result.skill == skill and result.seed == seed
  claim result.card.round == 0 and result.card.answers.is_empty()

  Practice { skill, seed, card: Scorecard(deal(skill, seed)) }
}

fn deal(skill: Skill, seed: u32) -> List<Puzzle> {
  var rng = random.stream(seed, Int(skill))
  skill.deal(most_holes, :ancient, edit rng)
}

pub fn is_pass(skill: Skill, answer: Answer) -> Bool {
  // Left and right asks for the hand and the turn. The others ask for the shape, whatever the turn.
  claim result
    == if skill == :twist {
      answer.horn.hand == answer.hole.hand
        and (answer.turn == :anticlockwise) == (answer.hole.hand == :right)
    } else {
      Horn { ..answer.horn, hand: answer.hole.hand } == answer.hole
    }

  answer.is_right_about(skill.family)
}

pub fn climb_of(skill: Skill, answers: [Answer]) -> Climb {
  // Nothing about an answer counts but whether it was a pass.
  claim (result.step, result.run) == standing(answers.map(answer => is_pass(skill, answer)))

  Climb.of(answers.map(answer => is_pass(skill, answer)))
}

// The level whose lean and dots this hole has, which its own answer doesn't change.
pub fn Practice.level(self) -> Level {
  claim Int(result) + 1 == climb_of(@skill, @card.answers[..@card.round]).step

  climb_of(@skill, @card.answers[..@card.round]).level()
}

pub fn Practice.puzzle(self) -> Puzzle {
  claim result.hole == @card.puzzles[@card.round].hole
    and result.horns() == @card.puzzles[@card.round].horns()
  claim isolates(@skill, result.horns())

  @card.puzzles[@card.round].with_lean_of(@level())
}

// How many holes it took to master the skill.
pub fn Practice.mastered_in(self) -> Int? {
  claim (result is not none) == climb_of(@skill, @card.answers).is_mastered()
  claim if result is some(holes) { holes == @card.answers.size and 7 <= holes <= 15 }

  if climb_of(@skill, @card.answers).is_mastered() { @card.answers.size } else { none }
}

pub fn Practice.is_complete(self) -> Bool {
  claim result == (@card.answers.size == 15 or climb_of(@skill, @card.answers).is_mastered())

  @card.is_full() or @mastered_in() is not none
}

// A step that the last answer only earned wasn't played.
pub fn Practice.highest_step(self) -> Step {
  claim every i in 0..=@card.round { climb_of(@skill, @card.answers[..i]).step <= result }
  claim any i in 0..=@card.round { climb_of(@skill, @card.answers[..i]).step == result }

  var highest: Step = 1
  for round in 0..=@card.round {
    highest = max(highest, climb_of(@skill, @card.answers[..round]).step)
  }

  highest
}

// Whether this is the other practice, at the same point or a later one.
pub fn Practice.continues(self, earlier: Practice) -> Bool {
  claim if result { @card.continues(earlier.card) }

  (@skill, @seed) == (earlier.skill, earlier.seed) and @card.continues(earlier.card)
}

pub fn Practice.answer(edit self, position: Int, turn: Turn) -> Bool {
  claim identical(self, Practice { ..old self, card: @card })
  claim takes_answer(old @card, @card, Choice { position, turn }, result)

  @card.answer(position, turn)
}

// The trial of this hole's answer.
pub fn Practice.trial(self) -> Trial {
  require @card.is_answered()

  claim result.hole == @card.puzzles[@card.round].hole
  claim result.horn == @card.answers[@card.round].horn
    and result.turn == @card.answers[@card.round].turn

  given = @card.answers[@card.round]
  Trial(given.hole, @puzzle().candidates[given.position], given.turn)
}

// Moves to the next hole, if this one has been answered and the practice hasn't ended.
pub fn Practice.advance(edit self) {
  claim identical(self, Practice { ..old self, card: @card }) and @card.answers == old @card.answers
  claim @card.round == if @is_complete() { @card.answers.size - 1 } else { @card.answers.size }

  if not @is_complete() { @card.advance() }
}

// All that's needed to bring a practice back. Its step and its ending are worked out again.
pub data PracticeProgress { skill: Skill, seed: u32, round: Int, choices: List<Choice> }
pub PracticeProgress is Json { is_saved = true }

pub fn Practice.progress(self) -> PracticeProgress {
  PracticeProgress { skill: @skill, seed: @seed, round: @card.round, choices: @card.choices() }
}

// The result is none unless a practice that has begun could have got there.
pub fn Practice.resume(progress: PracticeProgress) -> Practice? {
  claim if result is some(resumed) { resumed.progress() == progress }

  PracticeProgress { skill, seed, round, choices } = progress
  card = try Scorecard.resume(deal(skill, seed), round, choices)
  if climb_of(skill, card.answers[..round]).is_mastered() { return none }
  Practice { skill, seed, card }
}

// A practice that has begun comes back with the same holes and answers, at the same hole. So its
// step and its ending are the same too.
pub proof fn comes_back_unchanged(practice: Practice) {
  require not practice.card.answers.is_empty()

  claim Practice.resume(practice.progress()) is some(resumed) and identical(resumed, practice)
}

pub Practice is Played {
  Progress = PracticeProgress
  fn progress(self) -> PracticeProgress { @progress() }
  fn resume(progress: PracticeProgress) -> Practice? { Practice.resume(progress) }
  fn continues(self, earlier: Practice) -> Bool { @continues(earlier) }
}
