const yard = Hex(2, 4)

// The piece that's `index` places along a row, starting at column 2. The row has to be even.
fn along(row: Int, index: Int) -> Piece { Piece(Hex(2 + 2 * index, row), Hex(4 + 2 * index, row)) }

test "neither piece under the train can be lifted, but the one behind it can" {
  var railway = Railway(yard)
  expect railway.lift(along(4, 0)) fails Refusal.under_train
  expect railway.lift(along(4, 1)) fails Refusal.under_train
  railway.lift(along(4, 2))
  expect railway.track.in_shed == 28
  expect railway.lift(along(4, 2)) fails Refusal.nothing_there
}

test "the gang lays five pieces in a day, and lifts five" {
  var railway = Railway(yard)
  for i in 0..5 { railway.lay(along(0, i), 1) }
  expect railway.lay(along(0, 5), 1) fails Refusal.no_lays_left

  railway.rest_gang()
  for i in 0..5 { railway.lift(along(0, i)) }
  expect railway.lift(along(4, 2)) fails Refusal.no_lifts_left
  expect railway.lays_left() == 5
}

test "a change of mind on the same day costs nothing, and an old piece keeps its age" {
  var railway = Railway(yard)
  railway.lay(along(4, 3), 6)
  railway.lift(along(4, 3))
  railway.lift(along(4, 2))
  railway.lay(along(4, 2), 6)
  expect railway == Railway(yard)
}

test "there's no thirty-first piece, even to put one back" {
  var railway = Railway(yard)
  for i in 0..27 {
    railway.rest_gang()
    railway.lay(along([0, 2, 6][i / 9], i % 9), 1)
  }

  expect railway.lay(along(8, 0), 1) fails Refusal.shed_empty
  railway.lift(along(0, 0))
  railway.lay(along(8, 0), 1)
  expect railway.lay(along(0, 0), 1) fails Refusal.shed_empty
}
