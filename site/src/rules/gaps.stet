// Whether pieces join peg to peg, at any angle. Track may have no gap and still be of no use to the
// train, which is a question for route.stet.
import ./game { Game }
import ./hex { Hex }
import ./track { Piece }

pub fn is_train_joined_to_yard(game: Game) -> Bool { joined_pegs(game).has(game.valley.yard()) }

pub fn is_all_track_joined(game: Game) -> Bool {
  joined = joined_pegs(game)
  game.railway.track.laid.all((piece, _) => joined.has(piece.west))
}

// Whether there's a way to the yard on which the gang may now lay any one of the missing pieces. It
// may not be able to lay them all today.
pub fn can_start_closing_gap(game: Game) -> Bool {
  pegs = pegs_from_train(game, place => game.railway.track.has(place) or game.can_lay(place))
  pegs.has(game.valley.yard())
}

fn joined_pegs(game: Game) -> Set<Hex> {
  pegs_from_train(game, place => game.railway.track.has(place))
}

// The pegs that can be reached from the train by way of these places.
fn pegs_from_train(game: Game, can_cross: fn(Piece) -> Bool) -> Set<Hex> {
  var found = Set.of([game.railway.train.middle])
  var unexplored: List<Hex> = [game.railway.train.middle]
  while unexplored.pop() is some(peg) {
    for next in peg.neighbors() {
      if found.has(next) or not can_cross(Piece(peg, next)) { continue }
      found.add(next)
      unexplored.push(next)
    }
  }

  found
}
