import ../testing/games {
  at_the_ford, families, first_line_on, heading_for_the_ford, lay_through, long_line_on, passengers,
  patience, run_until, thriving_line,
}
import ../testing/signalman

fn pegs_under(game: Game) -> List<Hex> {
  [game.railway.train.head, game.railway.train.middle, game.railway.train.tail]
}

test "the flood takes the long line's last piece, and Patience's last family goes that night" {
  var game = long_line_on(27)
  expect game.railway.track.has(at_the_ford) and game.washed_out == 0
  game.run_day()
  expect not game.railway.track.has(at_the_ford) and game.washed_out == 1
  expect game.railway.track.laid.size == 7 and game.railway.track.in_shed == 23
  expect families(game)[patience] == 0 and passengers(game)[patience] == (0, 0, 0, 1)
}

test "a village goes on losing families after the flood, until its piece is laid again" {
  var game = thriving_line()
  expect families(game) == [6, 6] and passengers(game) == [(6, 0, 0, 0), (6, 0, 0, 0)]
  game.run_day()
  expect families(game) == [5, 6] and passengers(game) == [(0, 0, 0, 6), (6, 0, 0, 0)]

  is_laid_again = each(false, true)
  if is_laid_again {
    game.lay(at_the_ford)
    expect game.railway.lays_left() == 4 and game.railway.track.laid[at_the_ford] == 28
  }

  run_until(edit game, 30)
  expect families(game)[patience] == if is_laid_again { 4 } else { 3 }
}

test "the flood waits for the engine's last step, and then the signal drops" {
  var game = thriving_line()
  game.set_signal(patience)
  steps = game.run_day()
  expect steps.all(step => step.after.railway.track.has(at_the_ford))
  expect game.market.parties.sum(party => party.arrived) == 8
  expect pegs_under(game) == [Hex(9, 5), Hex(11, 5), Hex(13, 5)]
  expect families(game)[patience] == 5 and passengers(game)[patience] == (0, 0, 2, 4)
  expect game.market.signal is none
}

test "pieces that were laid that very day are washed out, at each ford" {
  var game = first_line_on(27)
  lay_through(edit game, [Hex(14, 2), Hex(16, 2), Hex(18, 2)])
  lay_through(edit game, [Hex(13, 5), Hex(15, 5), Hex(16, 6)])
  game.run_day()
  expect game.railway.track.has(Piece(Hex(13, 5), Hex(15, 5)))
  expect game.washed_out == 3 and game.railway.track.in_shed == 26
}

test "the flood takes more pieces than the gang could lift, and costs it nothing" {
  var game = Game(:dragons_back)
  run_until(edit game, 26)
  for end in [Hex(2, 4), Hex(4, 2), Hex(4, 4)] { game.lay(Piece(Hex(3, 3), end)) }
  game.run_day()
  expect game.railway.track.in_shed == 24
  for end in [Hex(5, 1), Hex(9, 1), Hex(8, 2)] { game.lay(Piece(Hex(7, 1), end)) }
  game.run_day()
  expect game.washed_out == 6 and game.railway.track.in_shed == 27
  expect game.railway.lays_left() == 5 and game.railway.lifts_left() == 5
}

test "track that's laid at a ford after the flood lasts the year" {
  var game = Game(:heron_lake)
  run_until(edit game, 28)
  lay_through(edit game, [Hex(17, 3), Hex(18, 4), Hex(19, 5)])
  run_until(edit game, 33)
  expect game.washed_out == 0 and game.railway.track.in_shed == 25
}

test "a piece that's washed out on the last night of its season gets no village" {
  (laid_on, founded) = each((19, 1), (20, 0))
  var game = first_line_on(laid_on)
  game.lay(at_the_ford)
  run_until(edit game, 33)
  expect game.villages.count(village => village.platform == at_the_ford) == founded
}

test "a piece under the train is spared for good, and keeps its age and its people" {
  beyond = Piece(Hex(16, 6), Hex(18, 6))
  var game = heading_for_the_ford()
  game.lay(beyond)
  game.run_day()
  expect pegs_under(game) == [Hex(13, 5), Hex(15, 5), Hex(16, 6)]
  expect game.washed_out == 1 and not game.railway.track.has(beyond)
  expect families(game)[patience] == 6 and passengers(game)[patience] == (0, 4, 2, 0)

  game.lay(Piece(Hex(6, 4), Hex(8, 4)))
  run_until(edit game, 33)
  expect game.railway.train.touches(game.valley.yard())
  expect game.railway.track.laid.get(at_the_ford) == 1
}

test "a train that stands across a ford keeps both of its pieces" {
  var game = Game(:sweetwater)
  signalman.play_days(edit game, 26)
  signalman.get_ready(edit game)
  before = copy game.railway.track
  game.run_day()
  expect pegs_under(game) == [Hex(14, 6), Hex(16, 6), Hex(18, 6)]
  expect game.railway.track == before and game.washed_out == 0
}

test "nobody camps by a piece that the flood will take before its season is out" {
  (laid_on, day, tents) = each((19, 25, 1), (19, 26, 1), (20, 26, 0), (20, 27, 0), (21, 27, 0))
  var game = first_line_on(laid_on)
  game.lay(at_the_ford)
  run_until(edit game, day)
  expect game.campsites().size == tents
}

test "settlers camp by a village that the flood will empty, unless the train will save its piece" {
  rival = Piece(Hex(18, 6), Hex(20, 6))
  var game = long_line_on(9)
  game.lay(rival)
  run_until(edit game, 26)
  expect game.campsites() == [rival]
  game.run_day()
  expect game.campsites() == [rival]

  // Once the train is cut off from the mill, it will stay where the signal calls it.
  game.set_signal(patience)
  _ = game.work()
  game.lift(Piece(Hex(2, 4), Hex(4, 4)))
  expect game.campsites() == []
  run_until(edit game, 29)
  expect game.villages.size == 2
}
