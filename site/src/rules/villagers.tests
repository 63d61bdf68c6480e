// Games with villages and passengers, for other tests to use.
import ./game { Game }
import ./hex { Hex }
import ./track { Piece }

// Sweetwater's first two villages, in the order of their founding.
pub const patience = 0
pub const stay_a_while = 1

pub fn lay_through(edit game: Game, pegs: [Hex]) {
  for i in 1..pegs.size { game.lay(Piece(pegs[i - 1], pegs[i])) }
}

pub fn run_until(edit game: Game, day: Int) {
  while game.day < day { game.run_day() }
}

// The track is left alone, and Patience is founded at its end.
pub fn first_line_on(day: Int) -> Game {
  var game = Game(:sweetwater)
  run_until(edit game, day)
  game
}

// Five more pieces run to the ford, where Patience is founded. Stay-a-While is on the way.
pub fn long_line_on(day: Int) -> Game {
  var game = Game(:sweetwater)
  lay_through(edit game, [Hex(8, 4), Hex(9, 5), Hex(11, 5), Hex(13, 5), Hex(15, 5), Hex(16, 6)])
  run_until(edit game, day)
  game
}

// How many from each village are waiting, aboard, arrived and missed.
pub fn passengers(game: Game) -> List<(Int, Int, Int, Int)> {
  List.filled_by(game.villages.size, i => {
    party = game.market.party_from(i)
    (Int(party.waiting), Int(party.aboard), Int(party.arrived), Int(party.missed))
  })
}

pub fn families(game: Game) -> List<Int> { game.villages.map(village => Int(village.families)) }
