// What the page's address names, and changing it to name what's being played. No change adds a step
// for Back.
import router
import ./dice { Dice, any_oak }
import ./rules/game { Game, OakNumber }
import ./rules/practice { Practice }
import ./rules/puzzle { Level }
import ./rules/session { Session }
import ./rules/skill { Skill }
import ./saved

// What the address names, at its first hole. An address such as /?oak=41&level=old gives everyone
// the same holes, and one such as /?practice=twist outranks any oak or level beside it.
pub fn named_session() -> Session {
  if Skill.from_name(router.query("practice") else "") is some(skill) {
    return :practising(practice_named(skill), none)
  }

  level = Level.from_name(router.query("level") else "")
  :playing(game_named(level, OakNumber.of((router.query("oak") else "").to_int() else 0)))
}

// The oak that a plain address gives.
pub fn plain_game() -> Game { game_named(none, none) }

// An address that names no other oak or level than the kept game's gives that game's oak, which the
// page then catches up with.
fn game_named(level: Level?, number: OakNumber?) -> Game {
  if saved.kept_game is some(kept)
      and (level else kept.level) == kept.level
      and (number else kept.number) == kept.number {
    return Game(kept.level, kept.number)
  }

  Game(level else Level.sapling, number else any_oak())
}

// In the same way, the kept practice's skill gives that practice's holes.
fn practice_named(skill: Skill) -> Practice {
  if saved.kept_practice is some(kept) and kept.skill == skill { return Practice(skill, kept.seed) }
  Practice(skill, Dice.roll())
}

pub fn name_level(level: Level) { router.replace("?level={level.name}") }
pub fn name_skill(skill: Skill) { router.replace("?practice={skill.name}") }

// The address that "Leave practice" goes to, which is the plain one until another is marked.
var way_back = Text(router.url.cut('?').0)

pub fn mark_way_back() { @way_back = router.url }
pub fn go_back() { router.replace(Href.on_this_site(@way_back) else "./") }
