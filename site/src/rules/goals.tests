import ./foreman

test "all three stars can be earned in each valley" {
  var game = Game(Valley.all[each(0..3)])
  foreman.play_days(edit game, 32)
  expect stars(game) == 3
}

test "leaving the track alone earns none" {
  var game = Game(Valley.all[each(0..3)])
  for _ in 0..32 { game.run_day() }
  expect stars(game) == 0
}
