import ../testing/games {
  families, first_line_on, lay_through, long_line_on, passengers, run_until,
}
import ./track { Piece }

test "passengers wait from a market's first morning until its third night" {
  var game = first_line_on(9), waiting_on = List<Int>()
  while not game.is_over() {
    if game.market.party_from(0).waiting > 0 { waiting_on.push(game.day) }
    expect game.run_day().is_empty()
    expect families(game) == [if game.day < 13 { 2 } else { 1 }]
  }

  expect waiting_on == [10, 11, 12, 14, 15, 16, 18, 19, 20, 22, 23, 24, 26, 27, 28, 30, 31, 32]
  expect families(game) == [1] and game.market.arrived() == 0 and game.market.missed() == 7
}

test "a train that's fetching cane takes passengers on the way, in no extra steps" {
  var game = first_line_on(11)
  lay_through(edit game, [Hex(8, 4), Hex(9, 3), Hex(8, 2)])
  steps = game.run_day()
  expect steps.map(step => step.after.market.seats_taken()) == [2, 2, 2, 2, 2, 2, 0, 0]
  expect game.sacks() == 10 and passengers(game) == [(0, 0, 2, 0)]
  run_until(edit game, 13)
  expect families(game) == [3]
}

test "those who wait by a lifted piece miss that night, and a later village sends nobody" {
  var game = first_line_on(9)
  game.lift(Piece(Hex(6, 4), Hex(8, 4)))
  game.run_day()
  expect passengers(game) == [(1, 0, 0, 0)]
  game.run_day()
  expect passengers(game) == [(0, 0, 0, 1), (0, 0, 0, 0)] and game.villages[0].is_ruin
  expect families(game) == [0, 2]
  run_until(edit game, 13)
  expect families(game) == [0, 2]

  // The parked train is at both the yard and the new platform.
  run_until(edit game, 14)
  expect passengers(game) == [(0, 0, 0, 0), (2, 0, 0, 0)]
  expect game.run_day().is_empty() and passengers(game) == [(0, 0, 0, 0), (0, 0, 2, 0)]
  expect game.market.arrived() == 2 and game.market.missed() == 1
  run_until(edit game, 17)
  expect families(game) == [0, 3]
}

test "a piece that's put back the same day strands nobody" {
  var game = first_line_on(10)
  game.lift(Piece(Hex(6, 4), Hex(8, 4)))
  game.lay(Piece(Hex(6, 4), Hex(8, 4)))
  game.run_day()
  expect passengers(game) == [(2, 0, 0, 0)]
}

test "a village that's founded on a market's first morning sends passengers to it" {
  var game = first_line_on(2)
  game.lay(Piece(Hex(18, 2), Hex(20, 2)))
  run_until(edit game, 9)
  expect game.villages.size == 1
  game.run_day()
  expect passengers(game) == [(2, 0, 0, 0), (2, 0, 0, 0)]
}

test "the engine doesn't go out of its way for passengers" {
  var game = long_line_on(11)
  lay_through(edit game, [Hex(8, 4), Hex(9, 3), Hex(8, 2), Hex(9, 1)])
  run_until(edit game, 13)
  expect game.sacks() == 20 and passengers(game) == [(0, 0, 0, 2), (0, 0, 0, 2)]
  expect families(game) == [1, 1]
}

test "passengers board until the coach is full, and all get down at the yard" {
  yard = Hex(2, 4)
  villages = [8, 16].map(column => Village {
    platform: Piece(Hex(column, 4), Hex(column + 2, 4)),
    families: 5,
  })

  var market = Market(), story = List<(Int, Int, Int)>()
  market.open(villages)
  for column in [6, 8, 14, 18, 14, 4, 16] {
    train = Train(Hex(column - 2, 4), Hex(column, 4), Hex(column + 2, 4))
    market = market.after_call(villages, train, yard)
    story.push((market.parties.sum(party => party.waiting), market.seats_taken(), market.arrived()))
  }

  expect story == [(10, 0, 0), (5, 5, 0), (5, 5, 0), (2, 8, 0), (2, 8, 0), (2, 0, 8), (0, 2, 8)]
}
