// What the browser remembers between visits.
import json { Json }
import storage
import ./rules/game { Game, Progress, hole_count }
import ./rules/practice { Practice, most_holes }
import ./rules/puzzle { Level }
import ./rules/shelf { Shelf }
import ./rules/skill { Skill }

type Score = Int where 0 <= it <= hole_count

// The most perfect answers in one game, by the name of its level.
data Bests { by_level: Map<Text, Score> = Map() }
Bests is Json

type Holes = Int where 7 <= it <= most_holes

// The fewest holes to mastery, by the name of its skill.
data Masteries { by_skill: Map<Text, Holes> = Map() }
Masteries is Json

// All the pages of a site have the same storage, so each name says whose it is.
const bests_key = "unscrew-the-unicorn/bests"
const masteries_key = "unscrew-the-unicorn/masteries"
const muted_key = "unscrew-the-unicorn/muted"
const games_key = "unscrew-the-unicorn/games"
const practices_key = "unscrew-the-unicorn/practices"
const carried_key = "unscrew-the-unicorn/carried-over"

// An earlier version saved under plain names, which may be another page's, and so are only read.
// What's there stands in for our own saves until the browser has had room to carry it over.
fn earlier<T: Json + Owned>(name: Str) -> T? {
  if Storage.get(:local, carried_key) is not none { return none }
  json.try_decode<T>(try Storage.get(:local, name))
}

fn earlier_shelf<P: Json + Owned>(name: Str) -> Shelf<P>? { Shelf { kept: try earlier<P>(name) } }

var earlier_bests = earlier<Bests>("bests")
var earlier_masteries = earlier<Masteries>("masteries")
var earlier_muted = earlier<Bool>("muted")

task carry_over {
  _ = carry(bests_key, @earlier_bests)
    and carry(masteries_key, @earlier_masteries)
    and carry(muted_key, @earlier_muted)
    and carry(games_key, earlier_shelf<Progress>("game"))
    and carry(practices_key, earlier_shelf<practice.Progress>("practice"))
    and carry(carried_key, some(true))
}

// Returns false if the browser refused. What's already ours is newer, so it stays.
fn carry<T: Json>(key: Str, value: T?) -> Bool {
  proved require key.starts_with("unscrew-the-unicorn/")

  found = value else return true
  Storage.get(:local, key) is not none or write(key, json.encode(found))
}

live bests = storage.slot(bests_key, @earlier_bests else Bests {})
live masteries = storage.slot(masteries_key, @earlier_masteries else Masteries {})
live muted = storage.slot(muted_key, @earlier_muted else false)

pub live is_muted = @muted.value

pub fn toggle_sound() { @muted.set(not @is_muted) }

pub fn best(level: Level) -> Int? { @bests.value.by_level.get(level.name) }

pub fn record(level: Level, score: Score) {
  @bests.change(it => it.by_level[level.name] = max(score, it.by_level.get(level.name) else 0))
}

pub fn fewest_holes(skill: Skill) -> Int? { @masteries.value.by_skill.get(skill.name) }

pub fn record_mastery(skill: Skill, holes: Holes) {
  @masteries.change(
    it => it.by_skill[skill.name] = min(holes, it.by_skill.get(skill.name) else holes)
  )
}

// These are read back after each save, since the browser may refuse one.
pub var games = read_games()
pub var practices = read_practices()

pub live game = shelf.kept<Game>(@games)
pub live practised = shelf.kept<Practice>(@practices)

// The places of this page's own game and practice, which tell them from newer ones.
var game_place = @games.place()
var practice_place = @practices.place()

// A shelf that's unreadable counts as empty.
fn read_games() -> Shelf<Progress> {
  text = Storage.get(:local, games_key) else return earlier_shelf<Progress>("game") else Shelf {}
  json.try_decode<Shelf<Progress>>(text) else Shelf {}
}

fn read_practices() -> Shelf<practice.Progress> {
  text = Storage.get(:local, practices_key)
    else return earlier_shelf<practice.Progress>("practice") else Shelf {}
  json.try_decode<Shelf<practice.Progress>>(text) else Shelf {}
}

live other_games = storage.watch(games_key, on.outside_change: read_again())
live other_practices = storage.watch(practices_key, on.outside_change: read_again())

// A tab that was asleep doesn't hear what the others saved meanwhile.
pub fn read_again() {
  @games = read_games()
  @practices = read_practices()
}

// A game that has just been dealt is none of those that came before it.
pub fn begin() { @game_place = read_games().place() }

pub fn caught_up(played: Game) -> Game {
  (latest, place) = shelf.caught_up(@games, played, @game_place)
  @game_place = place
  latest
}

pub fn keeps_another(played: Game) -> Bool {
  shelf.keeps_another(read_games(), played, @game_place)
}

pub fn keep(played: Game) {
  var changed = read_games()
  shelf.keep(edit changed, played, @game_place)
  if write(games_key, json.encode(changed)) { @game_place = changed.place() }
}

// A browser that refuses to save anything can still forget the whole shelf.
pub fn drop(played: Game) {
  var changed = read_games()
  if shelf.drop(edit changed, played, @game_place) and not write(games_key, json.encode(changed)) {
    write(games_key, none)
  }
}

pub fn begin_practice() { @practice_place = read_practices().place() }

pub fn caught_up_practice(played: Practice) -> Practice {
  (latest, place) = shelf.caught_up(@practices, played, @practice_place)
  @practice_place = place
  latest
}

pub fn keeps_another_practice(played: Practice) -> Bool {
  shelf.keeps_another(read_practices(), played, @practice_place)
}

pub fn keep_practice(played: Practice) {
  var changed = read_practices()
  shelf.keep(edit changed, played, @practice_place)
  if write(practices_key, json.encode(changed)) { @practice_place = changed.place() }
}

pub fn drop_practice(played: Practice) {
  // However a practice is left, a mastery that it earned is recorded.
  claim if played.mastered_in() is some(holes) { record_mastery(played.skill, holes) called }

  if played.mastered_in() is some(holes) { record_mastery(played.skill, holes) }
  var changed = read_practices()
  if shelf.drop(edit changed, played, @practice_place)
      and not write(practices_key, json.encode(changed)) {
    write(practices_key, none)
  }
}

// Returns false if the browser refused.
fn write(key: Str, text: Str?) -> ignorable Bool {
  proved require key.starts_with("unscrew-the-unicorn/")

  is_saved = Storage.set(:local, key, text)
  read_again()
  is_saved
}
