import ./game { Game, GameProgress }
import ./horn { Turn }

// A page at the level of its rules. `awake` is its game if it had seen every save as it was made.
data Page { played: Game, place: Int, awake: Game }

// With two oaks and two answers, different games often begin alike.
type Oak = Int where 1 <= it <= 2
type Tab = Int where 0 <= it <= 2
type Action = open(Oak) | answer(Turn) | go_on | leave

fn open(shelf: Shelf<GameProgress>, oak: Oak) -> Page {
  fresh = Game(:sapling, oak)
  found = kept<Game>(shelf)
  awake = if found is some(kept) and kept.number == oak { kept } else { fresh }
  Page { played: fresh, place: shelf.place(), awake }
}

test "a page that sleeps between its own turns is where it would be if it never did" (
  steps: List<(Tab, Action)>,
) {
  var shelf = Shelf<GameProgress> {}
  var pages = List.filled(3, open(shelf, 1))
  for (tab, action) in steps {
    var page = pages[tab]
    (latest, place) = caught_up(shelf, page.played, page.place)
    expect latest == page.awake
    page = Page { ..page, played: latest, place }

    var is_kept = false
    match action {
      :open(oak) => page = open(shelf, oak)
      :answer(turn) => {
        page.played.advance()
        is_kept = page.played.answer(0, turn)
      }
      :go_on => if page.played.card.is_answered() and not page.played.is_complete() {
        page.played.advance()
        is_kept = not keeps_another(shelf, page.played, page.place)
      }
      :leave => {
        _ = drop(edit shelf, page.played, page.place)
        page = open(shelf, 1)
      }
    }

    if action is :answer(_) | :go_on { page.awake = page.played }
    if is_kept {
      keep(edit shelf, page.played, page.place)
      page.place = shelf.place()
      for edit other in pages {
        if page.played.continues(other.awake) { other.awake = page.played }
      }
    }

    pages[tab] = page
  }

  for page in pages {
    expect caught_up(shelf, page.played, page.place).0 == page.awake
  }
}

fn answered(oak: Int, holes: Int) -> Game {
  var game = Game(:sapling, oak)
  for _ in 0..holes {
    game.advance()
    _ = game.answer(0, :clockwise)
  }

  game
}

test "a page catches up until 100 later games have stopped being kept" {
  var shelf = Shelf<GameProgress> {}
  for holes in 1..=6 { keep(edit shelf, answered(1, holes), 0) }
  for later in 1..=100 {
    keep(edit shelf, answered(1 + later, 1), shelf.place())
    expect caught_up(shelf, answered(1, 1), 0).0 == answered(1, 6)
  }

  expect drop(edit shelf, answered(101, 1), shelf.place())
  expect caught_up(shelf, answered(1, 1), 0).0 == answered(1, 1)
  expect shelf.past.size == 100 and shelf.place() == 101
}

test "a page still follows the kept game after the browser's storage has been cleared" {
  shelf = Shelf<GameProgress> { kept: answered(1, 2).progress() }
  expect caught_up(shelf, answered(1, 1), 57) == (answered(1, 2), 0)
}
