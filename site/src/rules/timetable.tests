// With no signal, the engine has to work just as it did before there were passengers. These figures
// were recorded from that program.
import ./foreman
import ./game { Game, Step }
import ./valley { Valley }

// Where the step leaves the train, and what it's carrying and has milled.
fn figures_of(step: Step) -> List<Int> {
  (game, train) = (step.after, step.after.railway.train)
  pegs = [train.head, train.middle, train.tail] + game.aboard.map(load => load.hex)
  pegs.flat_map(peg => [Int(peg.column), Int(peg.row)]) + [Int(game.day), game.sacks()]
}

test "a year with no signal has the same steps and sugar as before" {
  (valley, recorded) = each(
    (Valley.sweetwater, (482, 469, 362945994)),
    (Valley.heron_lake, (501, 452, 606684333)),
    (Valley.dragons_back, (500, 311, 634117525)),
  )
  var game = Game(valley), steps = 0, checksum = 0
  while not game.is_over() {
    foreman.move_track(edit game)
    for step in game.run_day() {
      steps += 1
      for figure in figures_of(step) { checksum = (checksum * 1009 + figure) % 1_000_000_007 }
    }
  }

  expect (steps, game.sacks(), checksum) == recorded
}
