// Bare track and a train, for tests that need no game.
import ../rules/hex { Hex }
import ../rules/track { Piece, Track }
import ../rules/train { Train }

// It stands at the west end of the main line, with its engine to the west.
pub const parked = Train(Hex(2, 4), Hex(4, 4), Hex(6, 4))

// There's no gang or ground here to refuse a piece, and each is dated day 0.
pub fn add_line(edit track: Track, pegs: [Hex]) {
  for i in 1..pegs.size { track.lay(Piece(pegs[i - 1], pegs[i]), 0) }
}

// A straight line of this many pieces, which runs east along row 4 from column 2.
pub fn main_line(pieces: Size) -> Track {
  var track = Track()
  add_line(edit track, List.filled_by(pieces + 1, i => Hex(2 + 2 * i, 4)))
  track
}
