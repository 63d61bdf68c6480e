import ../testing/foreman
import ../testing/games { run_until }
import ../testing/signalman

test "all three stars can be earned in each valley" {
  var game = Game(Valley.all[each(0..3)])
  signalman.play_days(edit game, 32)
  expect stars(game) == 3
}

test "a player who never signals wins both stars for sugar, but not the one for homes" {
  var game = Game(Valley.all[each(0..3)])
  foreman.play_days(edit game, 32)
  expect stars(game) == 2 and not Goal.homes.is_met(game)
}

test "leaving the track alone earns none" {
  var game = Game(Valley.all[each(0..3)])
  run_until(edit game, 33)
  expect stars(game) == 0
}

test "a goal is met on reaching its target, and not before" {
  var game = Game(:dragons_back)
  var met_at = List<Int>(), missed_at = List<Int>()
  while not game.is_over() {
    signalman.play_days(edit game, 1)
    families = game.families_served()
    if Goal.homes.is_met(game) { met_at.push(families) } else { missed_at.push(families) }
  }

  expect met_at.min() == 21 and missed_at.max() == 20
}
