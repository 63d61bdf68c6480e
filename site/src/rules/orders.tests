import ./hex { Hex }

// The places along a row, from one column to another.
fn along(row: Int, from: Int, to: Int) -> List<Piece> {
  List.filled_by((to - from) / 2, i => Piece(Hex(from + 2 * i, row), Hex(from + 2 * i + 2, row)))
}

fn effects(outcomes: [Outcome]) -> List<Effect> { outcomes.map(outcome => outcome.effect) }

test "a line that's too long for a day is laid from where it began" {
  var game = Game(:sweetwater)
  expect effects(carry_out(edit game, along(5, 1, 13)))
    == [:laid, :laid, :laid, :laid, :laid, :refused(:no_lays_left)]
}

test "the gang carries on past a refusal, and the player is told the first" {
  var game = Game(:sweetwater)
  outcomes = carry_out(edit game, along(6, 10, 14) + along(4, 14, 16))
  expect effects(outcomes) == [:refused(:standing_cane), :laid, :refused(:rough_ground)]
  expect first_refusal(outcomes) == :standing_cane
}

test "an empty order does nothing, and a place that's marked twice is worked once" {
  var game = Game(:sweetwater)
  expect carry_out(edit game, []).is_empty()
  twice = along(4, 8, 10) + along(4, 8, 10)
  expect effects(carry_out(edit game, twice)) == [:laid, :refused(:already_laid)]
  expect effects(carry_out(edit game, twice)) == [:lifted, :refused(:nothing_there)]
  expect game == Game(:sweetwater)
}
