// What the browser remembers between visits.
import json { Json }
import storage
import ./rules/game { Game, Progress, hole_count }
import ./rules/practice { Practice, most_holes }
import ./rules/puzzle { Level }
import ./rules/skill { Skill }

type Score = Int where 0 <= it <= hole_count

// The most perfect answers in one game, by the name of its level.
data Bests { by_level: Map<Text, Score> = Map() }
Bests is Json

type Holes = Int where 7 <= it <= most_holes

// The fewest holes to mastery, by the name of its skill.
data Masteries { by_skill: Map<Text, Holes> = Map() }
Masteries is Json

// All the pages of a site have the same storage, so each name says whose it is.
const bests_key = "unscrew-the-unicorn/bests"
const masteries_key = "unscrew-the-unicorn/masteries"
const muted_key = "unscrew-the-unicorn/muted"
const game_key = "unscrew-the-unicorn/game"
const practice_key = "unscrew-the-unicorn/practice"
const carried_key = "unscrew-the-unicorn/carried-over"

// An earlier version saved under plain names, which may be another page's, and so are only read.
// What's there stands in for our own saves until the browser has had room to carry it over.
fn earlier<T: Json + Owned>(name: Str) -> T? {
  if Storage.get(:local, carried_key) is not none { return none }
  json.try_decode<T>(try Storage.get(:local, name))
}

var earlier_bests = earlier<Bests>("bests")
var earlier_masteries = earlier<Masteries>("masteries")
var earlier_muted = earlier<Bool>("muted")

task carry_over {
  _ = carry(bests_key, @earlier_bests)
    and carry(masteries_key, @earlier_masteries)
    and carry(muted_key, @earlier_muted)
    and carry(game_key, earlier<Progress>("game"))
    and carry(practice_key, earlier<practice.Progress>("practice"))
    and carry(carried_key, some(true))
}

// Returns false if the browser refused. What's already ours is newer, so it stays.
fn carry<T: Json>(key: Str, value: T?) -> Bool {
  proved require key.starts_with("unscrew-the-unicorn/")

  found = value else return true
  Storage.get(:local, key) is not none or write(key, json.encode(found))
}

live bests = storage.slot(bests_key, @earlier_bests else Bests {})
live masteries = storage.slot(masteries_key, @earlier_masteries else Masteries {})
live muted = storage.slot(muted_key, @earlier_muted else false)

pub live is_muted = @muted.value

pub fn toggle_sound() { @muted.set(not @is_muted) }

pub fn best(level: Level) -> Int? { @bests.value.by_level.get(level.name) }

pub fn record(level: Level, score: Score) {
  @bests.change(it => it.by_level[level.name] = max(score, it.by_level.get(level.name) else 0))
}

pub fn fewest_holes(skill: Skill) -> Int? { @masteries.value.by_skill.get(skill.name) }

pub fn record_mastery(skill: Skill, holes: Holes) {
  @masteries.change(
    it => it.by_skill[skill.name] = min(holes, it.by_skill.get(skill.name) else holes)
  )
}

// The one game that's kept. It's read back after each save, since the browser may refuse one.
pub var game = read_game()

// A game that's unreadable or impossible counts as none.
fn read_game() -> Game? {
  text = Storage.get(:local, game_key) else return Game.resume(try earlier<Progress>("game"))
  Game.resume(try json.try_decode<Progress>(text))
}

// The one practice that's kept, which is treated as a game is.
pub var practised = read_practice()

fn read_practice() -> Practice? {
  text = Storage.get(:local, practice_key)
    else return Practice.resume(try earlier<practice.Progress>("practice"))
  Practice.resume(try json.try_decode<practice.Progress>(text))
}

live other_games = storage.watch(game_key, on.outside_change: read_again())
live other_practices = storage.watch(practice_key, on.outside_change: read_again())

// A tab that was asleep doesn't hear what the others saved meanwhile.
pub fn read_again() {
  @game = read_game()
  @practised = read_practice()
}

// Whether the kept game is some other game than this one, which only an answer may replace.
pub fn keeps_another(played: Game) -> Bool {
  read_game() is some(kept) and not kept.continues(played) and not played.continues(kept)
}

pub fn keep(played: Game) { write(game_key, json.encode(played.progress())) }

pub fn drop(played: Game) {
  if not keeps_another(played) { write(game_key, none) }
}

pub fn keeps_another_practice(played: Practice) -> Bool {
  read_practice() is some(kept) and not kept.continues(played) and not played.continues(kept)
}

pub fn keep_practice(played: Practice) { write(practice_key, json.encode(played.progress())) }

pub fn drop_practice(played: Practice) {
  if not keeps_another_practice(played) { write(practice_key, none) }
}

// Returns false if the browser refused.
fn write(key: Str, text: Str?) -> ignorable Bool {
  proved require key.starts_with("unscrew-the-unicorn/")

  is_saved = Storage.set(:local, key, text)
  read_again()
  is_saved
}
