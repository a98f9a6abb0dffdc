// A practice is up to fifteen holes that try one skill, and that lean more as the player climbs.
import json { Json }
import random
import ./climb { Climb, Step, standing }
import ./game { Choice }
import ./horn { Horn, Turn }
import ./marking { Answer }
import ./puzzle { Level, Puzzle }
import ./shelf { Played }
import ./skill { Skill, are_all_different, isolates }
import ./trial { Trial }

pub const most_holes = 15

// The holes are all dealt at the start, so that no answer can change what comes next but its lean.
pub type Practice {
  pub readonly skill: Skill,
  pub readonly seed: u32,
  pub readonly puzzles: List<Puzzle>,
  pub readonly round: Int = 0,
  pub readonly answers: List<Answer> = [],
}
  claim @puzzles.size == 15 and identical(@puzzles, deal(@skill, @seed))
  claim are_all_different(@puzzles)
  claim every dealt in @puzzles { isolates(@skill, dealt.horns()) }
  // No hole is skipped or answered twice, and none comes after mastery or the fifteenth.
  claim 0 <= @round < 15 and @round <= @answers.size <= @round + 1
  claim not climb_of(@skill, @answers[..@round]).is_mastered()
  // Each answer is marked against its own hole, with the horn that was picked.
  claim every i, answer in @answers {
    answer.hole == @puzzles[i].hole
      and 0 <= answer.position < @puzzles[i].candidates.size
      and answer.horn == @puzzles[i].candidates[answer.position].horn
  }

pub fn Practice.new(skill: Skill, seed: u32) -> Practice {
  claim result.skill == skill and result.seed == seed
  claim result.round == 0 and result.answers.is_empty()

  Practice { skill, seed, puzzles: deal(skill, seed) }
}

fn deal(skill: Skill, seed: u32) -> List<Puzzle> {
  var rng = random.stream(seed, Int(skill))
  skill.deal(most_holes, :ancient, edit rng)
}

pub fn is_pass(skill: Skill, answer: Answer) -> Bool {
  // Left and right asks for the hand and the turn. The others ask for the shape, whatever the turn.
  claim result
    == if skill == :twist {
      answer.horn.hand == answer.hole.hand
        and (answer.turn == :anticlockwise) == (answer.hole.hand == :right)
    } else {
      Horn { ..answer.horn, hand: answer.hole.hand } == answer.hole
    }

  answer.is_right_about(skill.family)
}

pub fn climb_of(skill: Skill, answers: [Answer]) -> Climb {
  // Nothing about an answer counts but whether it was a pass.
  claim (result.step, result.run) == standing(answers.map(answer => is_pass(skill, answer)))

  Climb.of(answers.map(answer => is_pass(skill, answer)))
}

// The level whose lean and dots this hole has, which its own answer doesn't change.
pub fn Practice.level(self) -> Level {
  claim Int(result) + 1 == climb_of(@skill, @answers[..@round]).step

  climb_of(@skill, @answers[..@round]).level()
}

pub fn Practice.puzzle(self) -> Puzzle {
  claim result.hole == @puzzles[@round].hole and result.horns() == @puzzles[@round].horns()
  claim isolates(@skill, result.horns())

  @puzzles[@round].eased_to(@level())
}

pub fn Practice.is_answered(self) -> Bool { @answers.size > @round }

// How many holes it took to master the skill.
pub fn Practice.mastered_in(self) -> Int? {
  claim (result is not none) == climb_of(@skill, @answers).is_mastered()
  claim if result is some(holes) { holes == @answers.size and 7 <= holes <= 15 }

  if climb_of(@skill, @answers).is_mastered() { @answers.size } else { none }
}

pub fn Practice.is_complete(self) -> Bool {
  claim result == (@answers.size == 15 or climb_of(@skill, @answers).is_mastered())

  @answers.size == most_holes or @mastered_in() is not none
}

// A step that the last answer only earned wasn't played.
pub fn Practice.highest_step(self) -> Step {
  claim every i in 0..=@round { climb_of(@skill, @answers[..i]).step <= result }
  claim any i in 0..=@round { climb_of(@skill, @answers[..i]).step == result }

  var highest: Step = 1
  for round in 0..=@round {
    highest = max(highest, climb_of(@skill, @answers[..round]).step)
  }

  highest
}

// Whether this is the other practice, at the same point or a later one.
pub fn Practice.continues(self, earlier: Practice) -> Bool {
  claim if result {
    every i, given in earlier.answers { @answers.get(i) == given }
  }

  (@skill, @seed) == (earlier.skill, earlier.seed)
    and @round >= earlier.round
    and @answers.size >= earlier.answers.size
    and @answers[..earlier.answers.size] == earlier.answers
}

// Returns false if this hole has been answered already, or there's no such horn.
pub fn Practice.answer(edit self, position: Int, turn: Turn) -> Bool {
  claim result == (old @answers.size == @round and 0 <= position < @puzzles[@round].candidates.size)
  claim if not result { identical(self, old self) }
  claim if result {
    @answers[@round].position == position and @answers[@round].turn == turn
  }

  claim every i, earlier in old @answers { @answers[i] == earlier }
  claim identical(self, Practice { ..old self, answers: @answers })

  if @is_answered() { return false }
  dealt = @puzzles[@round]
  candidate = dealt.candidates.get(position) else return false
  @answers.push(Answer { hole: dealt.hole, position, horn: candidate.horn, turn })
  true
}

// The trial of this hole's answer.
pub fn Practice.trial(self) -> Trial {
  require @is_answered()

  claim result.hole == @puzzles[@round].hole
  claim result.horn == @answers[@round].horn and result.turn == @answers[@round].turn

  given = @answers[@round]
  Trial(given.hole, @puzzle().candidates[given.position], given.turn)
}

// Moves to the next hole, if this one has been answered and the practice hasn't ended.
pub fn Practice.advance(edit self) {
  claim identical(self, Practice { ..old self, round: @round })
  claim @round == if @is_complete() { @answers.size - 1 } else { @answers.size }

  if @is_answered() and not @is_complete() { @round += 1 }
}

// All that's needed to bring a practice back. Its step and its ending are worked out again.
pub data Progress { skill: Skill, seed: u32, round: Int, choices: List<Choice> }
pub Progress is Json { is_saved = true }

pub fn Practice.progress(self) -> Progress {
  choices = @answers.map(given => Choice { position: given.position, turn: given.turn })
  Progress { skill: @skill, seed: @seed, round: @round, choices }
}

// Marks the choices again. The result is none unless a practice that has begun could have got
// there.
pub fn Practice.resume(progress: Progress) -> Practice? {
  claim if result is some(resumed) { resumed.progress() == progress }

  (skill, round, choices) = (progress.skill, progress.round, progress.choices)
  if choices.is_empty() or round >= most_holes or not (round <= choices.size <= round + 1) {
    return none
  }

  puzzles = deal(skill, progress.seed)
  if not choices.all(choice => 0 <= choice.position < puzzles[0].candidates.size) { return none }
  answers = List.filled_by(choices.size, i => {
    (dealt, position) = (puzzles[i], choices[i].position)
    Answer {
      hole: dealt.hole,
      position,
      horn: dealt.candidates[position].horn,
      turn: choices[i].turn,
    }
  })

  if climb_of(skill, answers[..round]).is_mastered() { return none }
  Practice { skill, seed: progress.seed, puzzles, round, answers }
}

// A practice that has begun comes back with the same holes and answers, at the same hole. So its
// step and its ending are the same too.
pub proof fn comes_back_unchanged(practice: Practice) {
  require not practice.answers.is_empty()

  claim Practice.resume(practice.progress()) is some(resumed) and identical(resumed, practice)
}

pub Practice is Played {
  Progress = Progress
  fn progress(self) -> Progress { @progress() }
  fn resume(progress: Progress) -> Practice? { Practice.resume(progress) }
  fn continues(self, earlier: Practice) -> Bool { @continues(earlier) }
}
