import ./horn { Horn }

test "an oak's number and level decide its holes" {
  expect Game(:old, 7).card.puzzles == Game(:old, 7).card.puzzles
  expect Game(:old, 7).card.puzzles != Game(:old, 8).card.puzzles
}

test "a game goes through its six holes in order, and takes one answer for each" {
  var game = Game(:sapling, 1)
  for round in 0..6 {
    game.advance()
    expect game.card.round == round and not game.is_complete()
    expect not game.answer(4, :clockwise)
    expect game.answer(round % 4, :clockwise)
    expect not game.answer(3, :anticlockwise)
  }

  game.advance()
  expect game.is_complete() and game.card.round == 5
  expect game.card.answers.map(answer => answer.position) == [0, 1, 2, 3, 0, 1]
}

fn summary(horn: Horn) -> Text {
  "{horn.hand.name} {horn.ridges} {horn.spacing.name} {horn.taper.name}"
}

// Each hole, after the position of the horn that made it.
fn holes_of(game: Game) -> List<Text> {
  game.card.puzzles.map(puzzle => "{puzzle.answer()}: {summary(puzzle.hole)}")
}

// Each horn, and then its heading and its tilt.
fn last_group_of(game: Game) -> List<Text> {
  game.card.puzzles[5].candidates.map(candidate => {
    pose = candidate.pose
    "{summary(candidate.horn)}, {pose.heading.to_fixed(0)}, {pose.tilt.to_fixed(0)}"
  })
}

// If a change makes one of these three fail, it has changed the holes behind links that people have
// already shared.
test "the first sapling is always dealt the same way" {
  game = Game(:sapling, 1)
  expect holes_of(game) == [
    "0: right 4 medium even",
    "3: left 3 wide stout",
    "1: right 2 medium slender",
    "0: left 4 medium even",
    "0: right 4 medium slender",
    "3: right 2 close slender",
  ]
  expect last_group_of(game) == [
    "left 3 wide stout, 153, 0",
    "right 3 wide stout, 74, 0",
    "left 2 close slender, 336, 0",
    "right 2 close slender, 244, 0",
  ]
}

test "old oak 41 is always dealt the same way" {
  game = Game(:old, 41)
  expect holes_of(game) == [
    "3: left 4 medium even",
    "3: right 4 wide even",
    "2: right 4 medium stout",
    "3: right 4 medium even",
    "3: left 3 wide stout",
    "3: right 2 wide stout",
  ]
  expect last_group_of(game) == [
    "left 4 wide stout, 7, -16",
    "right 4 wide stout, 162, -14",
    "left 2 wide stout, 252, 21",
    "right 2 wide stout, 67, 27",
  ]
}

test "the last ancient oak is always dealt the same way" {
  game = Game(:ancient, 999_999)
  expect holes_of(game) == [
    "5: right 4 close stout",
    "4: left 3 close even",
    "4: right 4 medium even",
    "5: left 2 close even",
    "2: right 4 medium even",
    "2: left 4 wide even",
  ]
  expect last_group_of(game) == [
    "right 2 medium slender, 273, -38",
    "left 4 medium slender, 90, 39",
    "left 4 wide even, 23, -24",
    "right 4 wide even, 321, -18",
    "right 4 medium slender, 206, -17",
    "left 2 medium slender, 143, 23",
  ]
}

test "a game comes back from its progress at every step" (level: Level, number: OakNumber) {
  var game = Game(level, number)
  expect Game.resume(game.progress()) is none
  for round in 0..6 {
    expect game.answer((number + round) % 4, Turn.all[round % 2])
    expect Game.resume(game.progress()) == game
    game.advance()
    expect Game.resume(game.progress()) == game
  }
}

fn resumes(level: Level, round: Int, positions: [Int]) -> Bool {
  choices = positions.map(position => Choice { position, turn: :clockwise })
  Game.resume(GameProgress { level, number: 41, round, choices }) is not none
}

test "progress that no game could have made is refused" {
  expect resumes(:ancient, 0, [5]) and not resumes(:ancient, 0, [6])
  expect resumes(:old, 0, [3]) and not resumes(:old, 0, [4]) and not resumes(:old, 0, [-1])
  expect [-1, 0, 1, 2, 3].filter(round => resumes(:old, round, [0, 0])) == [1, 2]
  expect [4, 5, 6].filter(round => resumes(:old, round, [0; 6])) == [5]
  expect not resumes(:old, each(5, 6), [0; 7])
}

test "a game continues itself and its own past, and nothing else" {
  fresh = Game(:old, 41)
  var answered = fresh, otherwise = fresh
  expect answered.answer(0, :clockwise) and otherwise.answer(0, :anticlockwise)
  var gone_on = answered
  gone_on.advance()

  games = [fresh, answered, gone_on, otherwise, Game(:old, 42), Game(:sapling, 41)]
  expect games.map(game => gone_on.continues(game)) == [true, true, true, false, false, false]
  expect games.map(game => answered.continues(game)) == [true, true, false, false, false, false]
}
