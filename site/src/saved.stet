// What the browser remembers between visits.
import json { Json }
import storage
import ./rules/game { hole_count }
import ./rules/puzzle { Level }

type Score = Int where 0 <= it <= hole_count

// The most perfect answers in one game, by the name of its level.
data Bests { by_level: Map<Text, Score> = Map() }
Bests is Json

live bests = storage.slot("bests", Bests {})
live muted = storage.slot("muted", false)

pub live is_muted = @muted.value

pub fn toggle_sound() { @muted.set(not @is_muted) }

pub fn best(level: Level) -> Int? { @bests.value.by_level.get(level.name) }

pub fn record(level: Level, score: Score) {
  @bests.change(it => it.by_level[level.name] = max(score, it.by_level.get(level.name) else 0))
}
