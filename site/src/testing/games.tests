// Games for tests to start from, and the steps and questions that they share.
import ../rules/game { Game }
import ../rules/hex { Hex }
import ../rules/track { Piece }

// Sweetwater's first two villages, in the order of their founding.
pub const patience = 0
pub const stay_a_while = 1

pub fn lay_through(edit game: Game, pegs: [Hex]) {
  for i in 1..pegs.size { game.lay(Piece(pegs[i - 1], pegs[i])) }
}

// Runs the engine until the morning of this day, or until the year is over if that comes first.
pub fn run_until(edit game: Game, day: Int) {
  while game.day < day and not game.is_over() { game.run_day() }
}

// Runs until this day too, and signals Patience before the first run of each market.
pub fn signal_each_market(edit game: Game, day: Int) {
  while game.day < day and not game.is_over() {
    if game.day is 10 | 14 | 18 | 22 | 26 | 30 { game.set_signal(patience) }
    game.run_day()
  }
}

// The track is left alone, and Patience is founded at its end.
pub fn first_line_on(day: Int) -> Game {
  var game = Game(:sweetwater)
  run_until(edit game, day)
  game
}

// Five more pieces run to the ford, where Patience is founded. Stay-a-While is on the way.
pub fn long_line_on(day: Int) -> Game {
  var game = Game(:sweetwater)
  lay_through(edit game, [Hex(8, 4), Hex(9, 5), Hex(11, 5), Hex(13, 5), Hex(15, 5), Hex(16, 6)])
  run_until(edit game, day)
  game
}

// The long line's last piece, which has Patience's platform.
pub const at_the_ford = Piece(Hex(15, 5), Hex(16, 6))

// The long line on day 27, when both villages have grown by four markets and six wait at each.
pub fn thriving_line() -> Game {
  var game = long_line_on(10)
  signal_each_market(edit game, 26)
  game.run_day()
  game
}

// Day 27, with the train cut off from the mill and on its way to answer Patience's signal. It will
// stop at the ford, unless the signal is lowered.
pub fn heading_for_the_ford() -> Game {
  var game = long_line_on(10)
  signal_each_market(edit game, 27)
  game.lift(Piece(Hex(6, 4), Hex(8, 4)))
  game
}

// How many from each village are waiting, aboard, arrived and missed.
pub fn passengers(game: Game) -> List<(Int, Int, Int, Int)> {
  List.filled_by(game.villages.size, i => {
    party = game.market.party_from(i)
    (Int(party.waiting), Int(party.aboard), Int(party.arrived), Int(party.missed))
  })
}

pub fn families(game: Game) -> List<Int> { game.villages.map(village => Int(village.families)) }
