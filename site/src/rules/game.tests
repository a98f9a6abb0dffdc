test "an oak's number and level decide its holes" {
  expect Game(:old, 7).puzzles == Game(:old, 7).puzzles
  expect Game(:old, 7).puzzles != Game(:old, 8).puzzles
}

test "a game goes through its six holes in order, and takes one answer for each" {
  var game = Game(:sapling, 1)
  for round in 0..6 {
    game.advance()
    expect game.round == round and not game.is_complete()
    expect not game.answer(4, :clockwise)
    expect game.answer(round % 4, :clockwise)
    expect not game.answer(3, :anticlockwise)
  }

  game.advance()
  expect game.is_complete() and game.is_last_round()
  expect game.answers.map(answer => answer.position) == [0, 1, 2, 3, 0, 1]
}
