// The train's position on the track, and the moves that it can make.
import json { Json }
import ./hex { Hex, is_gentle }
import ./track { Piece, Track }

// The train is two pieces long, so it stands on three pegs. The engine is at the head, and the
// wagons trail back to the tail. It can never be bent through an impossible angle.
pub type Train { pub readonly head: Hex, pub readonly middle: Hex, pub readonly tail: Hex }
  claim is_gentle(@head, @middle, @tail)

pub Train is Json

pub fn Train.new(head: Hex, middle: Hex, tail: Hex) -> Train {
  proved require is_gentle(head, middle, tail)

  Train { head, middle, tail }
}

pub fn Train.touches(self, hex: Hex) -> Bool { @head == hex or @middle == hex or @tail == hex }

pub fn Train.stands_on(self, piece: Piece) -> Bool {
  claim result == (piece == Piece(@middle, @head) or piece == Piece(@middle, @tail))

  piece.touches(@middle) and (piece.touches(@head) or piece.touches(@tail))
}

pub fn Train.is_on(self, track: Track) -> Bool {
  track.joins(@middle, @head) and track.joins(@middle, @tail)
}

// Whether the train can get to `next` by rolling one piece along the track, in either direction.
pub spec fn is_move(track: Track, train: Train, next: Train) -> Bool {
  is_forward_move(track, train, next) or is_backward_move(track, train, next)
}

spec fn is_forward_move(track: Track, train: Train, next: Train) -> Bool {
  next.middle == train.head and next.tail == train.middle and track.joins(train.head, next.head)
}

spec fn is_backward_move(track: Track, train: Train, next: Train) -> Bool {
  next.middle == train.tail and next.head == train.middle and track.joins(train.tail, next.tail)
}

pub fn Train.moves(self, track: Track) -> List<Train> {
  claim every next: Train { result.has(next) == is_move(track, self, next) }

  @forward_moves(track) + @backward_moves(track)
}

fn Train.forward_moves(self, track: Track) -> List<Train> {
  claim every next: Train { result.has(next) == is_forward_move(track, self, next) }

  exits = track.exits(@head)
  var found = List<Train>()
  for at, peg in exits {
    invariant every next: Train {
      found.has(next)
        == (next.middle == @head and next.tail == @middle and exits[..at].has(next.head))
    }

    if is_gentle(peg, @head, @middle) { found.push(Train(peg, @head, @middle)) }
  }

  found
}

fn Train.backward_moves(self, track: Track) -> List<Train> {
  claim every next: Train { result.has(next) == is_backward_move(track, self, next) }

  exits = track.exits(@tail)
  var found = List<Train>()
  for at, peg in exits {
    invariant every next: Train {
      found.has(next)
        == (next.middle == @tail and next.head == @middle and exits[..at].has(next.tail))
    }

    if is_gentle(@middle, @tail, peg) { found.push(Train(@middle, @tail, peg)) }
  }

  found
}
