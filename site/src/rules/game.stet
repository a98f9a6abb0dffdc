// A game is one oak: five empty holes, and then the one that a unicorn is still stuck in.
import json { Json }
import random
import ./horn { Turn }
import ./marking { Answer }
import ./puzzle { Level, Puzzle, has_mirror_images }
import ./shelf { Played }
import ./trial { Trial }

pub const hole_count = 6
pub type Round = Int where 0 <= it < hole_count

// The same number and level always give the same oak, so one can be shared.
pub type OakNumber = Int where 1 <= it <= 999_999

pub type Game {
  pub readonly level: Level,
  pub readonly number: OakNumber,
  pub readonly puzzles: List<Puzzle>,
  pub readonly round: Round = 0,
  pub readonly answers: List<Answer> = [],
}
  claim @puzzles.size == hole_count
  claim identical(@puzzles, deal(@level, @number))
  claim every dealt in @puzzles { has_mirror_images(dealt) }
  // No hole is skipped, and none is answered twice.
  claim @round <= @answers.size <= @round + 1
  // Each answer is marked against its own hole, with the horn that was picked.
  claim every i, answer in @answers {
    answer.hole == @puzzles[i].hole
      and 0 <= answer.position < @puzzles[i].candidates.size
      and answer.horn == @puzzles[i].candidates[answer.position].horn
  }

pub fn Game.new(level: Level, number: OakNumber) -> Game {
  claim result.level == level and result.number == number
  claim result.round == 0 and result.answers.is_empty()

  Game { level, number, puzzles: deal(level, number) }
}

fn deal(level: Level, number: OakNumber) -> List<Puzzle> {
  claim result.size == hole_count
  claim every puzzle in result {
    puzzle.candidates.size == if level == :ancient { 6 } else { 4 } and has_mirror_images(puzzle)
  }

  var rng = random.stream(number, Int(level))
  var puzzles = List<Puzzle>()
  for _ in 0..hole_count { puzzles.push(Puzzle(level, edit rng)) }
  puzzles
}

pub fn Game.puzzle(self) -> read Puzzle { @puzzles[@round] }
pub fn Game.is_answered(self) -> Bool { @answers.size > @round }
pub fn Game.is_last_round(self) -> Bool { @round == hole_count - 1 }
pub fn Game.is_complete(self) -> Bool { @answers.size == hole_count }

// Whether this is the other game, at the same point or a later one.
pub fn Game.continues(self, earlier: Game) -> Bool {
  claim if result {
    every i, given in earlier.answers { @answers.get(i) == given }
  }

  (@level, @number) == (earlier.level, earlier.number)
    and @round >= earlier.round
    and @answers.size >= earlier.answers.size
    and @answers[..earlier.answers.size] == earlier.answers
}

// Returns false if this hole has been answered already, or there's no such horn.
pub fn Game.answer(edit self, position: Int, turn: Turn) -> Bool {
  claim result == (old @answers.size == @round and 0 <= position < @puzzles[@round].candidates.size)
  claim if not result { identical(self, old self) }
  claim if result {
    @answers[@round].position == position and @answers[@round].turn == turn
  }

  claim every i, earlier in old @answers { @answers[i] == earlier }
  claim identical(self, Game { ..old self, answers: @answers })

  if @is_answered() { return false }
  candidate = @puzzle().candidates.get(position) else return false
  @answers.push(Answer { hole: @puzzle().hole, position, horn: candidate.horn, turn })
  true
}

// The trial of the answer that was given for a hole, which is the same whenever it's replayed.
pub fn Game.trial_of(self, round: Round) -> Trial {
  require round < @answers.size

  claim result.hole == @puzzles[round].hole
  claim result.horn == @answers[round].horn and result.turn == @answers[round].turn

  given = @answers[round]
  Trial(given.hole, @puzzles[round].candidates[given.position], given.turn)
}

// Moves to the next hole, if this one has been answered and there is another.
pub fn Game.advance(edit self) {
  claim identical(self, Game { ..old self, round: @round })
  claim @round == min(@answers.size, hole_count - 1)

  if @is_answered() and not @is_last_round() { @round += 1 }
}

pub data Choice { position: Int, turn: Turn }

// All that's needed to bring a game back. Its holes are dealt again, and its answers marked again.
// It may have been written by anyone, so nothing in it is taken on trust.
pub data Progress { level: Level, number: OakNumber, round: Int, choices: List<Choice> }
pub Progress is Json { is_saved = true }

pub fn Game.progress(self) -> Progress {
  choices = @answers.map(given => Choice { position: given.position, turn: given.turn })
  Progress { level: @level, number: @number, round: @round, choices }
}

// Plays the choices again. The result is none unless a game that has begun could have got there.
pub fn Game.resume(progress: Progress) -> Game? {
  claim (result is not none) == is_possible(progress)
  claim if result is some(game) { game.progress() == progress }

  if progress.choices.is_empty() { return none }
  var game = Game(progress.level, progress.number)
  for done, choice in progress.choices {
    invariant game.progress().choices == progress.choices[..done]

    game.advance()
    if not game.answer(choice.position, choice.turn) { return none }
  }

  if progress.round > game.round { game.advance() }
  if progress.round == game.round { game } else { none }
}

spec fn is_possible(progress: Progress) -> Bool {
  answered = progress.choices.size
  horns = if progress.level == :ancient { 6 } else { 4 }
  1 <= answered <= 6
    and answered - 1 <= progress.round <= min(answered, 5)
    and progress.choices.all(choice => 0 <= choice.position < horns)
}

// A game that has begun comes back with the same holes and answers, at the same hole.
pub proof fn comes_back_unchanged(game: Game) {
  require not game.answers.is_empty()

  claim Game.resume(game.progress()) is some(resumed) and identical(resumed, game)
}

pub Game is Played {
  Progress = Progress
  fn progress(self) -> Progress { @progress() }
  fn resume(progress: Progress) -> Game? { Game.resume(progress) }
  fn continues(self, earlier: Game) -> Bool { @continues(earlier) }
}
