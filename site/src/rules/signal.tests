import ../testing/games {
  families, first_line_on, lay_through, long_line_on, passengers, patience, run_until,
  signal_each_market, stay_a_while,
}
import ./game { Game, Job }
import ./hex { Hex }
import ./refusal { Refusal }
import ./track { Piece }

const to_faridas_field = [Hex(8, 4), Hex(9, 3), Hex(8, 2), Hex(9, 1)]

test "the signal can be raised only where passengers wait" {
  var game = first_line_on(9)
  expect game.set_signal(patience) fails Refusal.nobody_waiting
  game.run_day()
  expect game.set_signal(stay_a_while) fails Refusal.nobody_waiting
  game.set_signal(patience)
  expect game.run_day().map(step => step.job) == [:answering(patience), :going_home]
  expect passengers(game) == [(0, 0, 2, 0)] and game.market.signal is none
  expect game.set_signal(patience) fails Refusal.nobody_waiting
}

test "raising, moving and lowering the signal costs nothing" {
  var game = long_line_on(10)
  game.set_signal(patience)
  game.set_signal(stay_a_while)
  expect game.market.signal == stay_a_while
  game.set_signal(none)
  expect game == long_line_on(10)
}

test "the signal comes before cane, and passengers can spend a night aboard" {
  var game = long_line_on(11)
  lay_through(edit game, to_faridas_field)
  game.set_signal(patience)
  game.run_day()
  expect passengers(game) == [(0, 2, 0, 0), (0, 2, 0, 0)] and game.market.signal is none
  game.run_day()
  expect game.sacks() == 18 and passengers(game) == [(0, 0, 2, 0), (0, 0, 2, 0)]
  expect families(game) == [3, 3]
}

test "those who are aboard when the market closes have missed it" {
  var game = long_line_on(12)
  lay_through(edit game, to_faridas_field)
  game.set_signal(patience)
  expect game.run_day().last()?.after.market.seats_taken() == 4
  expect passengers(game) == [(0, 0, 0, 2), (0, 0, 0, 2)] and game.market.seats_taken() == 0
  expect families(game) == [1, 1]
}

test "a signal beyond a gap stays up, and is answered once the gap is closed" {
  gap = Piece(Hex(11, 5), Hex(13, 5))
  var game = long_line_on(10)
  game.lift(gap)
  game.set_signal(patience)
  expect game.run_day().is_empty() and game.market.signal == patience
  game.lay(gap)
  expect game.run_day().size == 12 and game.market.arrived() == 4
}

test "a signal that's never answered drops when its passengers miss the market" {
  (lifted, drops_on) = each((Piece(Hex(15, 5), Hex(16, 6)), 11), (Piece(Hex(9, 5), Hex(11, 5)), 13))
  var game = long_line_on(10)
  game.lift(lifted)
  game.set_signal(patience)
  while game.market.signal is not none { expect game.run_day().is_empty() }
  expect game.day == drops_on
}

test "the engine answers with full wagons, and only unloading at the yard comes first" {
  var game = first_line_on(10)
  lay_through(edit game, [Hex(6, 4), Hex(7, 3), Hex(6, 2), Hex(5, 1), Hex(4, 0)])
  lay_through(edit game, [Hex(5, 1), Hex(6, 0)])
  while game.aboard.size < 3 { expect game.work() != :resting }

  // To back onto the platform's piece from this branch, the train has to pull up to the yard.
  game.set_signal(patience)
  var jobs = List<Job>()
  while game.market.signal is not none { jobs.push(game.work()) }
  expect jobs == List.filled(4, Job.answering(patience)) + [:unloading(17), :answering(patience)]
}

test "a village that's signaled at each market gains a family as each one closes" {
  var game = first_line_on(9)
  for (day, expected) in [(12, 2), (13, 3), (24, 5), (25, 6), (33, 6)] {
    signal_each_market(edit game, day)
    expect families(game) == [expected]
  }

  expect game.market.arrived() == 26 and game.market.missed() == 0
}

test "a full coach goes home, and comes back for the rest while the signal is up" {
  var game = long_line_on(9)
  signal_each_market(edit game, 22)
  expect passengers(game) == [(5, 0, 0, 0), (5, 0, 0, 0)]
  game.set_signal(patience)
  steps = game.run_day()
  expect passengers(steps[10].after) == [(2, 3, 0, 0), (0, 5, 0, 0)]
  expect passengers(steps[11].after) == [(2, 0, 3, 0), (0, 0, 5, 0)]
  train = game.railway.train
  expect [train.head, train.middle, train.tail] == [Hex(9, 5), Hex(11, 5), Hex(13, 5)]
  expect game.market.signal == patience

  is_lowered = each(false, true)
  if is_lowered { game.set_signal(none) }
  run_until(edit game, 25)
  expect families(game) == if is_lowered { [5, 6] } else { [6, 6] }
  expect game.market.missed() == if is_lowered { 2 } else { 0 }
}
