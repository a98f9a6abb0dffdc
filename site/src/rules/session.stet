// What's being played: an oak, or a practice while an oak waits.
import ./game { Game }
import ./horn { Turn }
import ./practice { Practice }
import ./puzzle { Level, Puzzle }
import ./scorecard { Scorecard }
import ./shelf { Played }
import ./trial { Trial }

// No oak is waiting if the page opened with a practice.
pub type Session = playing(Game) | practising(Practice, waiting: Game?)

// The oak that's being played, or is waiting.
pub fn Session.oak(self) -> Game? {
  match self {
    :playing(game) => game
    :practising(_, waiting) => waiting
  }
}

pub fn Session.practice(self) -> Practice? {
  if self is :practising(practice, _) { practice } else { none }
}

pub fn Session.puzzle(self) -> Puzzle {
  match self {
    :playing(game) => game.puzzle()
    :practising(practice, _) => practice.puzzle()
  }
}

pub fn Session.card(self) -> read Scorecard {
  match self {
    :playing(game) => game.card
    :practising(practice, _) => practice.card
  }
}

pub fn Session.is_complete(self) -> Bool {
  match self {
    :playing(game) => game.is_complete()
    :practising(practice, _) => practice.is_complete()
  }
}

// The level whose lean and dots this hole has.
pub fn Session.level(self) -> Level {
  match self {
    :playing(game) => game.level
    :practising(practice, _) => practice.level()
  }
}

// The trial of this hole's answer.
pub fn Session.trial(self) -> Trial {
  match self {
    :playing(game) => game.trial_of(game.card.round)
    :practising(practice, _) => practice.trial()
  }
}

pub fn Session.answer(edit self, position: Int, turn: Turn) -> Bool {
  // Practising never changes an oak's holes or answers.
  claim if old @practice() is not none { identical(@oak(), old @oak()) }

  match edit self {
    :playing(game) => game.answer(position, turn)
    :practising(practice, _) => practice.answer(position, turn)
  }
}

pub fn Session.advance(edit self) {
  claim if old @practice() is not none { identical(@oak(), old @oak()) }

  match edit self {
    :playing(game) => game.advance()
    :practising(practice, _) => practice.advance()
  }
}

// Takes up whichever is a later point of its own, and returns whether what's being played has moved
// on. A waiting oak follows too, so that none of its holes is answered twice.
pub fn Session.catch_up(edit self, latest_game: Game?, latest_practice: Practice?) -> Bool {
  claim (@oak() is none) == (old @oak() is none)
    and (@practice() is none) == (old @practice() is none)
  claim if old @oak() is some(before) and @oak() is some(now) { now.continues(before) }

  match edit self {
    :playing(game) => take_up(edit game, latest_game)
    :practising(practice, waiting) => {
      if edit waiting is some(game) { _ = take_up(edit game, latest_game) }
      take_up(edit practice, latest_practice)
    }
  }
}

// Returns whether it has moved on.
fn take_up<T: Played + Equal>(edit played: T, latest: T?) -> Bool {
  found = latest else return false
  if found == played or not found.continues(played) { return false }
  played = found
  true
}
