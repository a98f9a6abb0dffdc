// What's being played: an oak, or a practice while the oak waits.
import ./game { Game }
import ./horn { Turn }
import ./marking { Answer }
import ./practice { Practice }
import ./puzzle { Level, Puzzle }
import ./trial { Trial }

pub data Session { game: Game, practice: Practice? = none }

pub fn Session.puzzle(self) -> Puzzle { @practice?.puzzle() else @game.puzzle() }
pub fn Session.round(self) -> Int { @practice?.round else @game.round }
pub fn Session.answers(self) -> List<Answer> { @practice?.answers else @game.answers }
pub fn Session.is_answered(self) -> Bool { @answers().size > @round() }
pub fn Session.is_complete(self) -> Bool { @practice?.is_complete() else @game.is_complete() }

// The level whose lean and dots this hole has.
pub fn Session.level(self) -> Level { @practice?.level() else @game.level }

// The trial of this hole's answer.
pub fn Session.trial(self) -> Trial { @practice?.trial() else @game.trial_of(@game.round) }

pub fn Session.answer(edit self, position: Int, turn: Turn) -> Bool {
  // Practising never changes an oak's holes or answers.
  claim if old @practice is not none { identical(@game, old @game) }

  if edit @practice is some(practised) { return practised.answer(position, turn) }
  @game.answer(position, turn)
}

pub fn Session.advance(edit self) {
  claim if old @practice is not none { identical(@game, old @game) }

  if edit @practice is some(practised) { practised.advance() } else { @game.advance() }
}

// Takes up whichever is a later point of its own, and returns whether what's being played has moved
// on. A waiting oak follows too, so that none of its holes is answered twice.
pub fn Session.catch_up(edit self, latest_game: Game, latest_practice: Practice?) -> Bool {
  claim @game.continues(old @game) and (@practice is none) == (old @practice is none)

  before = copy self
  if latest_game.continues(@game) { @game = latest_game }
  played = before.practice else return @game != before.game
  if latest_practice is some(latest) and latest.continues(played) { @practice = latest }
  @practice != before.practice
}
