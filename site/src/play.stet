// The state of the game that's being played.
import router
import ./rules/game { Game, OakNumber }
import ./rules/horn { Turn }
import ./rules/puzzle { Level }

pub type Stage = choosing | judged

pub var game = first_game()
pub var stage = Stage.choosing

// The position of the horn that's picked. It can be changed until a turn is chosen.
pub var picked: Int? = none

pub live verdict = if @stage == :judged { @game.answers.last() } else { none }

// An address such as /?oak=41&level=old gives everyone the same holes.
fn first_game() -> Game {
  level = Level.from_name(router.query("level") else "") else Level.sapling
  number = OakNumber.of((router.query("oak") else "").to_int() else 0) else any_oak()
  Game(level, number)
}

fn any_oak() -> OakNumber { 1 + Random.below(999_999) }

pub fn pick(position: Int) {
  if @stage == :choosing and position < @game.puzzle().candidates.size { @picked = position }
}

pub fn answer(turn: Turn) {
  position = @picked else return
  if @game.answer(position, turn) { @stage = :judged }
}

pub fn go_on() {
  if @stage != :judged or @game.is_complete() { return }
  @game.advance()
  @picked = none
  @stage = :choosing
}
