// Track and trains for other tests to use.
import ./hex { Hex }
import ./track { Piece, Track }
import ./train { Train }

// It stands at the west end of the main line, with its engine to the west.
pub const parked = Train(Hex(2, 4), Hex(4, 4), Hex(6, 4))

pub fn lay_through(edit track: Track, pegs: [Hex]) {
  for i in 1..pegs.size { track.lay(Piece(pegs[i - 1], pegs[i]), 0) }
}

// A straight line of this many pieces, which runs east along row 4 from column 2.
pub fn main_line(pieces: Size) -> Track {
  var track = Track()
  lay_through(edit track, List.filled_by(pieces + 1, i => Hex(2 + 2 * i, 4)))
  track
}
