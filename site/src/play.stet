// The state of the game that's being played.
import router
import ./rules/game { Game, OakNumber }
import ./rules/puzzle { Level }

pub var game = first_game()

// The position of the horn that's picked. It can be changed until a turn is chosen.
pub var picked: Int? = none

// An address such as /?oak=41&level=old gives everyone the same holes.
fn first_game() -> Game {
  level = Level.from_name(router.query("level") else "") else Level.sapling
  number = OakNumber.of((router.query("oak") else "").to_int() else 0) else any_oak()
  Game(level, number)
}

fn any_oak() -> OakNumber { 1 + Random.below(999_999) }

pub fn pick(position: Int) {
  if position < @game.puzzle().candidates.size { @picked = position }
}
