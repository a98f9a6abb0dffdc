// A game is one oak: five empty holes, and then the one that a unicorn is still stuck in.
import json { Json }
import random
import ./horn { Turn }
import ./puzzle { Level, Puzzle, has_mirror_images }
import ./scorecard { Choice, Scorecard, takes_answer }
import ./shelf { Played }
import ./trial { Trial }

pub const hole_count = 6
pub type Round = Int where 0 <= it < hole_count

// The same number and level always give the same oak, so one can be shared.
pub type OakNumber = Int where 1 <= it <= 999_999

pub type Game {
  pub readonly level: Level,
  pub readonly number: OakNumber,
  pub readonly card: Scorecard,
}
  claim @card.puzzles.size == hole_count
  claim identical(@card.puzzles, deal(@level, @number))
  claim every dealt in @card.puzzles { has_mirror_images(dealt) }

pub fn Game.new(level: Level, number: OakNumber) -> Game {
  claim result.level == level and result.number == number
  claim result.card.round == 0 and result.card.answers.is_empty()

  Game { level, number, card: Scorecard(deal(level, number)) }
}

fn deal(level: Level, number: OakNumber) -> List<Puzzle> {
  claim result.size == hole_count
  claim every puzzle in result {
    puzzle.candidates.size == if level == :ancient { 6 } else { 4 } and has_mirror_images(puzzle)
  }

  var rng = random.stream(number, Int(level))
  var puzzles = List<Puzzle>()
  for _ in 0..hole_count { puzzles.push(Puzzle(level, edit rng)) }
  puzzles
}

pub fn Game.puzzle(self) -> read Puzzle { @card.puzzles[@card.round] }
pub fn Game.is_complete(self) -> Bool { @card.is_full() }

// Whether this is the other game, at the same point or a later one.
pub fn Game.continues(self, earlier: Game) -> Bool {
  claim if result { @card.continues(earlier.card) }

  (@level, @number) == (earlier.level, earlier.number) and @card.continues(earlier.card)
}

pub fn Game.answer(edit self, position: Int, turn: Turn) -> Bool {
  claim identical(self, Game { ..old self, card: @card })
  claim takes_answer(old @card, @card, Choice { position, turn }, result)

  @card.answer(position, turn)
}

// The trial of the answer that was given for a hole, which is the same whenever it's replayed.
pub fn Game.trial_of(self, round: Round) -> Trial {
  require round < @card.answers.size

  claim result.hole == @card.puzzles[round].hole
  claim result.horn == @card.answers[round].horn and result.turn == @card.answers[round].turn

  given = @card.answers[round]
  Trial(given.hole, @card.puzzles[round].candidates[given.position], given.turn)
}

pub fn Game.advance(edit self) {
  claim identical(self, Game { ..old self, card: @card }) and @card.answers == old @card.answers
  claim @card.round == min(@card.answers.size, hole_count - 1)

  @card.advance()
}

// All that's needed to bring a game back, since its holes are dealt again.
pub data GameProgress { level: Level, number: OakNumber, round: Int, choices: List<Choice> }
pub GameProgress is Json { is_saved = true }

pub fn Game.progress(self) -> GameProgress {
  GameProgress { level: @level, number: @number, round: @card.round, choices: @card.choices() }
}

// The result is none unless a game that has begun could have got there.
pub fn Game.resume(progress: GameProgress) -> Game? {
  claim (result is not none) == is_possible(progress)
  claim if result is some(game) { game.progress() == progress }

  GameProgress { level, number, round, choices } = progress
  Game { level, number, card: try Scorecard.resume(deal(level, number), round, choices) }
}

spec fn is_possible(progress: GameProgress) -> Bool {
  answered = progress.choices.size
  horns = if progress.level == :ancient { 6 } else { 4 }
  1 <= answered <= 6
    and answered - 1 <= progress.round <= min(answered, 5)
    and progress.choices.all(choice => 0 <= choice.position < horns)
}

// A game that has begun comes back with the same holes and answers, at the same hole.
pub proof fn comes_back_unchanged(game: Game) {
  require not game.card.answers.is_empty()

  claim Game.resume(game.progress()) is some(resumed) and identical(resumed, game)
}

pub Game is Played {
  Progress = GameProgress
  fn progress(self) -> GameProgress { @progress() }
  fn resume(progress: GameProgress) -> Game? { Game.resume(progress) }
  fn continues(self, earlier: Game) -> Bool { @continues(earlier) }
}
