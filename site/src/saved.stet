// What the browser remembers between visits: the stars, the bests, the sound switch, a shelf of
// games and a shelf of practices.
import json { Json }
import storage
import ./earlier_saves
import ./rules/game { Game, GameProgress, hole_count }
import ./rules/marking
import ./rules/practice { Practice, PracticeProgress, most_holes }
import ./rules/puzzle { Level }
import ./rules/session { Session }
import ./rules/shelf { Played, Shelf }
import ./rules/skill { Skill }

type Score = Int where 0 <= it <= hole_count

// The most perfect answers in one game, by the name of its level.
pub data Bests { by_level: Map<Text, Score> = Map() }
Bests is Json

type Holes = Int where 7 <= it <= most_holes

// The fewest holes to mastery, by the name of its skill.
pub data Masteries { by_skill: Map<Text, Holes> = Map() }
Masteries is Json

// All the pages of a site have the same storage, so each name says whose it is.
pub const bests_key = "unscrew-the-unicorn/bests"
pub const masteries_key = "unscrew-the-unicorn/masteries"
pub const muted_key = "unscrew-the-unicorn/muted"

pub table ShelfName | key: Str {
  games             | "unscrew-the-unicorn/games"
  practices         | "unscrew-the-unicorn/practices"
}

live bests = storage.slot(bests_key, earlier_saves.bests else Bests {})
live masteries = storage.slot(masteries_key, earlier_saves.masteries else Masteries {})
live muted = storage.slot(muted_key, earlier_saves.muted else false)

pub live is_muted = @muted.value

pub fn toggle_sound() { @muted.set(not @is_muted) }

pub fn best(level: Level) -> Int? { @bests.value.by_level.get(level.name) }

fn record_star(level: Level, score: Score) {
  @bests.change(it => it.by_level[level.name] = max(score, it.by_level.get(level.name) else 0))
}

pub fn fewest_holes(skill: Skill) -> Int? { @masteries.value.by_skill.get(skill.name) }

fn record_mastery(skill: Skill, holes: Holes) {
  @masteries.change(
    it => it.by_skill[skill.name] = min(holes, it.by_skill.get(skill.name) else holes)
  )
}

var games = Keeper<Game>(:games, json.try_decode<Shelf<GameProgress>>)
var practices = Keeper<Practice>(:practices, json.try_decode<Shelf<PracticeProgress>>)

pub live shelves = (@games.shelf, @practices.shelf)
pub live kept_game = shelf.kept<Game>(@games.shelf)
pub live kept_practice = shelf.kept<Practice>(@practices.shelf)

live other_tabs = storage.watch("unscrew-the-unicorn/", on.outside_change: read_again())

// This follows each save too, since the browser may have refused it.
fn read_again() {
  @games.read_again()
  @practices.read_again()
}

// Takes up any later point that's saved, and returns whether what's being played has moved on.
pub fn catch_up(edit session: Session) -> Bool {
  // A tab that was asleep doesn't hear what the others saved meanwhile.
  read_again()
  latest_game = session.oak().map(played => @games.caught_up(played))
  latest_practice = session.practice().map(played => @practices.caught_up(played))
  session.catch_up(latest_game, latest_practice)
}

// What has just happened to an oak or a practice. It has `ended` at its results or its summary, or
// when a button leaves it for good.
pub type Milestone = dealt | answered | judged | gone_on | ended

pub fn update(session: Session, milestone: Milestone) {
  match session {
    :playing(game) => update_oak(game, milestone)
    :practising(practice, _) => update_practice(practice, milestone)
  }
}

// An oak earns its star only at its last verdict.
pub fn update_oak(played: Game, milestone: Milestone) {
  if milestone == :judged and played.is_complete() {
    record_star(played.level, marking.score(played.card.answers))
  }

  @games.update(played, milestone)
  read_again()
}

pub fn update_practice(played: Practice, milestone: Milestone) {
  // However a practice is left, a mastery that it earned is recorded.
  claim if milestone is :judged | :ended and played.mastered_in() is some(holes) {
    record_mastery(played.skill, holes) called
  }

  if milestone is :judged | :ended and played.mastered_in() is some(holes) {
    record_mastery(played.skill, holes)
  }

  @practices.update(played, milestone)
  read_again()
}

// Keeps a shelf of games or of practices in the browser.
type Keeper<T: Played> {
  name: ShelfName,
  // This is passed in, since Stet can't prove its decoder safe for a Shelf that's still generic.
  parse: fn(Str) -> Shelf<T.Progress>?,
  // The shelf as it was last read.
  shelf: Shelf<T.Progress> = Shelf {},
  // The place of this page's own game or practice, which tells it from newer ones.
  place: Int = 0,
}

fn Keeper.new<T: Played of Json>(
  name: ShelfName,
  take parse: fn(Str) -> Shelf<T.Progress>?,
) -> Keeper<T> {
  var keeper = Keeper<T> { name, parse }
  keeper.read_again()
  keeper.place = keeper.shelf.place()
  keeper
}

// A shelf that's unreadable counts as empty.
fn Keeper.read<T: Played of Json>(self) -> Shelf<T.Progress> {
  text = read(@name.key) else return earlier_saves.shelf_for<T.Progress>(@name) else Shelf {}
  @parse(text) else Shelf {}
}

fn Keeper.read_again<T: Played of Json>(edit self) { @shelf = @read() }

fn Keeper.caught_up(edit self, played: T) -> T {
  (latest, place) = shelf.caught_up(@shelf, played, @place)
  @place = place
  latest
}

fn Keeper.update<T: Played of Json>(edit self, played: T, milestone: Milestone) {
  match milestone {
    // What has just been dealt is none of those that came before it.
    :dealt => @place = @read().place()
    :answered => @keep(played)
    :judged => {}
    // Only an answer may replace what another tab has begun.
    :gone_on => if not shelf.keeps_another(@read(), played, @place) { @keep(played) }
    :ended => @drop(played)
  }
}

fn Keeper.keep<T: Played of Json>(edit self, played: T) {
  var changed = @read()
  shelf.keep(edit changed, played, @place)
  if write(@name.key, json.encode(changed)) { @place = changed.place() }
}

// A browser that refuses to save anything can still forget the whole shelf.
fn Keeper.drop<T: Played of Json>(self, played: T) {
  var changed = @read()
  if shelf.drop(edit changed, played, @place) and not write(@name.key, json.encode(changed)) {
    write(@name.key, none)
  }
}

pub fn read(key: Str) -> Text? { Storage.get(:local, key) }

// Returns false if the browser refused.
pub fn write(key: Str, text: Str?) -> ignorable Bool {
  proved require key.starts_with("unscrew-the-unicorn/")

  Storage.set(:local, key, text)
}
