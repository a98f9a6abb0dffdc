// The buttons that start an oak or a practice, or leave one.
import ./address
import ./dice { Dice, any_oak }
import ./leaving
import ./play
import ./rules/game { Game }
import ./rules/practice { Practice }
import ./rules/puzzle { Level }
import ./rules/session { Session }
import ./rules/skill { Skill }
import ./saved

pub fn start_oak(level: Level) {
  end_practice()
  if leaving.oak_under_way is some(oak) { saved.update_oak(oak, :ended) }
  deal(:playing(Game(level, any_oak())))

  // If the address still named another oak, a reload would open that one.
  address.name_level(level)
}

pub fn start_practice(skill: Skill) {
  // An oak that has had its results gives way to another, which then waits.
  if play.has_results { start_oak(play.session.level()) }
  if play.practice is none { address.mark_way_back() }
  end_practice()
  deal(:practising(Practice(skill, Dice.roll()), play.session.oak()))
  address.name_skill(skill)
}

pub fn leave_practice() {
  end_practice()
  match play.session.oak() {
    some(waiting) => play.take_up(:playing(waiting))
    none => deal(:playing(address.plain_game()))
  }

  address.go_back()
  play.catch_up()
}

fn deal(session: Session) {
  saved.update(session, :dealt)
  play.take_up(session)
}

fn end_practice() {
  if play.practice is some(played) { saved.update_practice(played, :ended) }
}
