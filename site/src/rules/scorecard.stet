// A row of holes that are answered in order. An oak has one, and so does a practice.
import ./horn { Turn }
import ./marking { Answer }
import ./puzzle { Puzzle }

// `round` is the hole that has been reached, counted from 0.
pub type Scorecard {
  pub readonly puzzles: List<Puzzle>,
  pub readonly round: Int = 0,
  pub readonly answers: List<Answer> = [],
}
  // No hole is skipped, and none is answered twice.
  claim 0 <= @round < @puzzles.size and @round <= @answers.size <= @round + 1
  // Each answer is marked against its own hole, with the horn that was picked.
  claim every i, answer in @answers {
    answer.hole == @puzzles[i].hole
      and 0 <= answer.position < @puzzles[i].candidates.size
      and answer.horn == @puzzles[i].candidates[answer.position].horn
  }

pub fn Scorecard.new(take puzzles: List<Puzzle>) -> Scorecard {
  proved require not puzzles.is_empty()

  Scorecard { puzzles }
}

pub fn Scorecard.is_answered(self) -> Bool { @answers.size > @round }
pub fn Scorecard.is_full(self) -> Bool { @answers.size == @puzzles.size }

// As much of an answer as is saved. It's marked again when it's brought back.
pub data Choice { position: Int, turn: Turn }

// A choice is taken just when the hole is unanswered and has such a horn. It's then that hole's
// answer, and nothing else changes.
pub spec fn takes_answer(
  before: Scorecard,
  after: Scorecard,
  choice: Choice,
  is_taken: Bool,
) -> Bool {
  (round, horns) = (before.round, before.puzzles[before.round].candidates.size)
  if is_taken != (before.answers.size == round and 0 <= choice.position < horns) { return false }
  if not is_taken { return identical(after, before) }
  identical(after.puzzles, before.puzzles)
    and after.round == round
    and after.answers.size == round + 1
    and after.answers[..round] == before.answers
    and after.answers[round].position == choice.position
    and after.answers[round].turn == choice.turn
}

// Returns false if this hole has been answered already, or there's no such horn.
pub fn Scorecard.answer(edit self, position: Int, turn: Turn) -> Bool {
  claim takes_answer(old self, self, Choice { position, turn }, result)

  if @is_answered() { return false }
  dealt = @puzzles[@round]
  candidate = dealt.candidates.get(position) else return false
  @answers.push(Answer { hole: dealt.hole, position, horn: candidate.horn, turn })
  true
}

// Moves to the next hole, if this one has been answered and there is another.
pub fn Scorecard.advance(edit self) {
  claim identical(self, Scorecard { ..old self, round: @round })
  claim @round == min(@answers.size, @puzzles.size - 1)

  if @is_answered() and not @is_full() { @round += 1 }
}

// Whether this has all of the other card's answers, and is at the same hole or a later one.
pub fn Scorecard.continues(self, earlier: Scorecard) -> Bool {
  claim result
    == (@round >= earlier.round and every i, given in earlier.answers { @answers.get(i) == given })

  @round >= earlier.round
    and @answers.size >= earlier.answers.size
    and @answers[..earlier.answers.size] == earlier.answers
}

pub fn Scorecard.choices(self) -> List<Choice> {
  @answers.map(given => Choice { position: given.position, turn: given.turn })
}

// Plays the choices again. They may have been written by anyone, so the result is none unless a
// card that has begun could have got to this round with them.
pub fn Scorecard.resume(take puzzles: List<Puzzle>, round: Int, choices: [Choice]) -> Scorecard? {
  proved require not puzzles.is_empty()

  claim (result is not none) == is_possible(old puzzles, round, choices)
  claim if result is some(card) {
    identical(card.puzzles, old puzzles) and card.round == round and card.choices() == choices
  }

  if choices.is_empty() { return none }
  var card = Scorecard(puzzles)
  for done, choice in choices {
    invariant card.choices() == choices[..done]

    card.advance()
    if not card.answer(choice.position, choice.turn) { return none }
  }

  if round > card.round { card.advance() }
  if round == card.round { card } else { none }
}

spec fn is_possible(puzzles: [Puzzle], round: Int, choices: [Choice]) -> Bool {
  1 <= choices.size <= puzzles.size
    and choices.size - 1 <= round <= min(choices.size, puzzles.size - 1)
    and every i, choice in choices { 0 <= choice.position < puzzles[i].candidates.size }
}
