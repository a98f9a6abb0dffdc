// The one game that's kept, and those that were kept before it, for a page that comes back to catch
// up with. Practices have a shelf of their own.
//
// The same oak can be played twice with the same answers, so they don't tell two games apart. Each
// game that's kept has a place instead, counted from the first that ever was. A page holds its own
// game's place, or until it has one, the place that the shelf had reached when that game was dealt.
import json { Json }

pub const most_remembered = 100

// A game or a practice.
pub trait Played: Copy + Owned {
  type Progress: Copy + Owned
  progress(self) -> Self.Progress
  resume(progress: Self.Progress) -> Self?
  continues(self, earlier: Self) -> Bool
}

// `past` has each game as it was when it stopped being kept, with the oldest first.
pub data Shelf<P> { forgotten: Size = 0, past: List<P> = [], kept: P? = none }
pub Shelf<P: Json> is Json { is_saved = true }

// The kept game's place, or the next one's if none is kept.
pub fn Shelf.place(self) -> Int { @forgotten + @past.size }

// Where this game has got to, and its place. It goes as it would have in a page that saw each save.
pub fn caught_up<T: Played>(shelf: Shelf<T.Progress>, played: T, place: Int) -> (T, Int) {
  // No answer is undone, and nothing that's remembered from this game's place onward is missed.
  claim result.0.continues(played)
  claim every i, progress in shelf.past {
    if shelf.forgotten + i >= place { not is_ahead(T.resume(progress), result.0) }
  }

  claim not is_ahead(kept<T>(shelf), result.0)

  var latest = (played, place)
  for i, progress in shelf.past {
    if shelf.forgotten + i >= place and T.resume(progress) is some(found) {
      if found.continues(latest.0) { latest = (found, shelf.forgotten + i) }
    }
  }

  if kept<T>(shelf) is some(found) and found.continues(latest.0) {
    (found, shelf.place())
  } else {
    latest
  }
}

spec fn is_ahead<T: Played>(saved: T?, played: T) -> Bool {
  saved is some(found) and found.continues(played) and not played.continues(found)
}

// One that's impossible counts as none.
pub fn kept<T: Played>(shelf: Shelf<T.Progress>) -> T? { T.resume(try shelf.kept) }

// Whether the kept game is some other game than this one, which only an answer may replace.
pub fn keeps_another<T: Played>(shelf: Shelf<T.Progress>, played: T, place: Int) -> Bool {
  found = kept<T>(shelf) else return false
  not found.continues(played) and not (place == shelf.place() and played.continues(found))
}

pub fn keep<T: Played>(edit shelf: Shelf<T.Progress>, played: T, place: Int) {
  if keeps_another(shelf, played, place) { shelf.retire() }
  shelf.kept = played.progress()
}

// Returns false if this game isn't the kept one.
pub fn drop<T: Played>(edit shelf: Shelf<T.Progress>, played: T, place: Int) -> Bool {
  // A newer game stays kept, even if its answers are the same as far as they go.
  claim if place < old shelf.place() and old kept<T>(shelf) is some(newer) {
    newer.continues(played) or identical(shelf, old shelf)
  }

  if shelf.kept is none or keeps_another(shelf, played, place) { return false }
  shelf.retire()
  true
}

fn Shelf.retire(edit self) {
  @past.push(@kept.take() else return)
  if @past.size > most_remembered {
    _ = @past.remove(0)
    @forgotten += 1
  }
}
