fn dealt(level: Level, seed: Int) -> Puzzle {
  var rng = random.new(seed)
  Puzzle(level, edit rng)
}

test "every horn's mirror image is in the group too" (level: Level, seed: u32) {
  horns = dealt(level, seed).candidates.map(candidate => candidate.horn)
  expect horns.all(horn => horns.has(horn.mirrored()))
}

test "no two horns point the same way" (level: Level, seed: u32) {
  headings = dealt(level, seed).candidates.map(candidate => candidate.pose.heading).sorted()
  for i in 1..headings.size { expect headings[i] - headings[i - 1] > 30.0 }
  expect headings[0] + 360.0 - headings[headings.size - 1] > 30.0
}

test "horns lie flat in a sapling, and lean in the older oaks" (level: Level, seed: u32) {
  for candidate in dealt(level, seed).candidates {
    lean = candidate.pose.tilt.abs()
    expect if level == :sapling { lean == 0.0 } else { 10.0 < lean <= level.lean }
  }
}

test "guessing a position or a hand is no better than chance" {
  puzzles = List.filled_by(1200, seed => dealt(:ancient, seed))
  for position in 0..6 {
    expect 160 < puzzles.count(puzzle => puzzle.answer() == position) < 240
  }

  expect 540 < puzzles.count(puzzle => puzzle.hole.hand == :left) < 660
}

test "every kind of horn gets to make a hole" (level: Level) {
  expect Set.of(List.filled_by(1000, seed => dealt(level, seed).hole)).size == 2 * 3 * 3 * 3
}
