// The cooperative's stock of track. Each piece is either on the ground or in the shed.
import json { Json }
import ./calendar { Day }
import ./hex { Hex }

pub const pieces_owned = 30

pub type PieceCount = Int where 0 <= it <= pieces_owned

// The place for a piece, from one peg to the next. Its ends are in order, so that each place has
// only one name.
pub data Piece { west: Hex, east: Hex } where west.is_beside(east) and west.column < east.column

pub fn Piece.new(one: Hex, other: Hex) -> Piece {
  require one.is_beside(other)

  if one.column < other.column {
    Piece { west: one, east: other }
  } else {
    Piece { west: other, east: one }
  }
}

pub fn Piece.touches(self, hex: Hex) -> Bool { @west == hex or @east == hex }

// The number of steps between the two pieces' nearest ends.
pub fn Piece.distance_to(self, other: Piece) -> Int {
  claim every one in [@west, @east] {
    every end in [other.west, other.east] { result <= one.distance_to(end) }
  }

  claim any one in [@west, @east] {
    any end in [other.west, other.east] { result == one.distance_to(end) }
  }

  from_west = min(@west.distance_to(other.west), @west.distance_to(other.east))
  from_east = min(@east.distance_to(other.west), @east.distance_to(other.east))
  min(from_west, from_east)
}

// `laid` has the day on which each piece was put down.
pub type Track { pub readonly laid: Map<Piece, Day>, pub readonly in_shed: Size }
  claim @laid.size + @in_shed == 30

pub Track is Json

pub fn Track.new() -> Track { Track { laid: Map(), in_shed: pieces_owned } }

pub fn Track.has(self, piece: Piece) -> Bool { @laid.has(piece) }

pub fn Track.joins(self, one: Hex, other: Hex) -> Bool {
  one.is_beside(other) and @has(Piece(one, other))
}

// The train rolls only between pegs that are joined, so it can use every piece and jump no gap.
pub proof fn pegs_are_joined_by_a_piece(track: Track, one: Hex, other: Hex) {
  claim track.joins(one, other) == any piece, _ in track.laid {
    (piece.west == one and piece.east == other) or (piece.west == other and piece.east == one)
  }
}

// The pegs that are one piece of track away from this one.
pub fn Track.exits(self, hex: Hex) -> List<Hex> {
  claim every other: Hex { result.has(other) == @joins(hex, other) }

  hex.neighbors().filter(other => @joins(hex, other))
}

pub fn Track.covers(self, hex: Hex) -> Bool {
  claim result == any piece, _ in @laid { piece.west == hex or piece.east == hex }

  prove every piece, _ in @laid {
    @joins(piece.west, piece.east) and @joins(piece.east, piece.west)
  }

  not @exits(hex).is_empty()
}

pub fn Track.lay(edit self, piece: Piece, day: Day) {
  require @in_shed > 0 and not @has(piece)
  claim @laid.get(piece) == day
  claim every other: Piece { other == piece or @laid.get(other) == (old @laid).get(other) }

  @laid[piece] = day
  @in_shed -= 1
}

// Returns the day on which the piece had been laid.
pub fn Track.lift(edit self, piece: Piece) -> Day {
  require @has(piece)
  claim not @has(piece) and (old @laid).get(piece) == result
  claim every other: Piece { other == piece or @laid.get(other) == (old @laid).get(other) }

  @in_shed += 1
  @laid.swap_remove(piece) else panic("the piece was on the ground")
}
