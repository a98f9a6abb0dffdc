import ./rules/horn { way_out }

test "at the fifteenth hole, Humphrey promises no next one" {
  var practice = Practice(:twist, 41)
  for round in 0..15 {
    practice.advance()
    dealt = practice.puzzle()
    position = if round < 13 { 1 - dealt.answer() } else { dealt.answer() }
    expect practice.answer(position, way_out(dealt.hole.hand))
  }

  expect remark(practice, practice.card.answers).starts_with("That's fifteen holes.")
  expect remark(practice, practice.card.answers[..14]) == hint(:twist, 1)
}
