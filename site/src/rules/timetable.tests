// The game has to play just as it did before there were passengers or floods, wherever those make
// no difference. These figures were recorded from the older programs.
import crc
import json
import random
import ../testing/foreman
import ../testing/wrecker
import ./game { Game, Step }
import ./valley { Valley }

// Where the step leaves the train, and what it's carrying and has milled.
fn figures_of(step: Step) -> List<Int> {
  (game, train) = (step.after, step.after.railway.train)
  pegs = [train.head, train.middle, train.tail] + game.aboard.map(load => load.hex)
  pegs.flat_map(peg => [Int(peg.column), Int(peg.row)]) + [Int(game.day), game.sacks()]
}

test "until the flood, a year with no signal has the same steps and sugar as before" {
  (valley, recorded) = each(
    (Valley.sweetwater, (402, 423, 182163344)),
    (Valley.heron_lake, (421, 403, 58611571)),
    (Valley.dragons_back, (420, 275, 90329974)),
  )
  var game = Game(valley), steps = 0, checksum = 0
  while game.day <= 27 {
    foreman.move_track(edit game)
    for step in game.run_day() {
      steps += 1
      for figure in figures_of(step) { checksum = (checksum * 1009 + figure) % 1_000_000_007 }
    }
  }

  expect (steps, game.sacks(), checksum) == recorded
}

// The game as it's saved, up to the end of the market, which was then the last thing in a save.
fn with_state(checksum: u32, game: Game) -> u32 {
  market = json.encode(game.market)
  crc.crc32(checksum, json.encode(game).cut_text(`"market":`).0 + market)
}

test "up to the last step of day 27, a game with signals and ruins is just what it was" {
  set_time_limit(120s)
  (valley, recorded) = each(
    (Valley.sweetwater, 73246503),
    (Valley.heron_lake, 1086241840),
    (Valley.dragons_back, 4086670954),
  )
  var game = Game(valley), rng = random.new(27), checksum: u32 = 0
  while game.day <= 27 {
    foreman.move_track(edit game)
    if game.day % 4 == 0 { wrecker.move_track(edit game, edit rng) }
    game.set_signal(game.market.parties.find_last_where(party => party.waiting > 0))
    checksum = with_state(checksum, game)
    if game.run_day().last() is some(step) { checksum = with_state(checksum, step.after) }
  }

  expect checksum == recorded and game.villages.any(village => village.is_ruin)
}
