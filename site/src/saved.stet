// What the browser remembers between visits.
import json { Json }
import storage
import ./rules/game { Game, Progress, hole_count }
import ./rules/puzzle { Level }

type Score = Int where 0 <= it <= hole_count

// The most perfect answers in one game, by the name of its level.
data Bests { by_level: Map<Text, Score> = Map() }
Bests is Json

live bests = storage.slot("bests", Bests {})
live muted = storage.slot("muted", false)

pub live is_muted = @muted.value

pub fn toggle_sound() { @muted.set(not @is_muted) }

pub fn best(level: Level) -> Int? { @bests.value.by_level.get(level.name) }

pub fn record(level: Level, score: Score) {
  @bests.change(it => it.by_level[level.name] = max(score, it.by_level.get(level.name) else 0))
}

const game_key = "game"

// The one game that's kept. It's read back after each save, since the browser may refuse one.
pub var game = read_game()

// A game that's unreadable or impossible counts as none.
fn read_game() -> Game? {
  text = try Storage.get(:local, game_key)
  Game.resume(try json.try_decode<Progress>(text))
}

pub fn keep(played: Game) { write_game(json.encode(played.progress())) }

pub fn drop() { write_game(none) }

fn write_game(text: Str?) {
  _ = Storage.set(:local, game_key, text)
  @game = read_game()
}
