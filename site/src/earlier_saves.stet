// Carries over what an earlier version saved. It used plain names, which may be another page's, so
// they're only read. What's there stands in for today's saves until there's room to carry it over.
import json { Json }
import ./rules/game { GameProgress }
import ./rules/practice { PracticeProgress }
import ./rules/shelf { Shelf }
import ./saved { Bests, Masteries, ShelfName }

const carried_key = "unscrew-the-unicorn/carried-over"

pub var bests = found<Bests>("bests")
pub var masteries = found<Masteries>("masteries")
pub var muted = found<Bool>("muted")

// That version kept one game and one practice, and remembered no others.
pub fn shelf_for<P: Json + Owned>(name: ShelfName) -> Shelf<P>? {
  Shelf { kept: try found<P>(if name == :games { "game" } else { "practice" }) }
}

fn found<T: Json + Owned>(name: Str) -> T? {
  if saved.read(carried_key) is not none { return none }
  json.try_decode<T>(try saved.read(name))
}

task carry_over {
  _ = carry(saved.bests_key, @bests)
    and carry(saved.masteries_key, @masteries)
    and carry(saved.muted_key, @muted)
    and carry(ShelfName.games.key, shelf_for<GameProgress>(:games))
    and carry(ShelfName.practices.key, shelf_for<PracticeProgress>(:practices))
    and carry(carried_key, some(true))
}

// Returns false if the browser refused. What's already ours is newer, so it stays.
fn carry<T: Json>(key: Str, value: T?) -> Bool {
  proved require key.starts_with("unscrew-the-unicorn/")

  earlier = value else return true
  saved.read(key) is not none or saved.write(key, json.encode(earlier))
}
