// How pieces join into straights, curves and switches, and where the train is on them.
import ../rules/hex { Hex, is_gentle }
import ../rules/track { Piece, Track }
import ../rules/train { Train }
import ./geometry { Curve, Point, middle_of, peg_of }

// A piece that no train can run on from ends at its peg. That's a hairpin if it meets another
// there.
pub type Shape = straight | curve | dead_end | hairpin

// A pair of rails within one hexagon, which are half of one piece or join the halves of two.
pub data Span { hex: Hex, pieces: List<Piece>, shape: Shape, curve: Curve }

pub fn Span.lies_on(self, pieces: Set<Piece>) -> Bool { @pieces.all(piece => pieces.has(piece)) }

pub fn spans_at(track: Track, hex: Hex) -> List<Span> {
  exits = track.exits(hex)
  var spans = List<Span>()
  for i, from in exits {
    piece = Piece(from, hex)
    if not exits.any(to => is_gentle(from, hex, to)) {
      shape: Shape = if exits.size == 1 { :dead_end } else { :hairpin }
      spans.push(Span {
        hex,
        pieces: [piece],
        shape,
        curve: Curve.straight(middle_of(piece), peg_of(hex)),
      })
    }

    for to in exits[i + 1..] {
      if not is_gentle(from, hex, to) { continue }
      shape: Shape = if is_in_line(from, hex, to) { :straight } else { :curve }
      spans.push(Span {
        hex,
        pieces: [piece, Piece(hex, to)],
        shape,
        curve: Curve.across(peg_of(from), peg_of(hex), peg_of(to)),
      })
    }
  }

  spans
}

fn is_in_line(from: Hex, through: Hex, to: Hex) -> Bool {
  from.column + to.column == 2 * through.column and from.row + to.row == 2 * through.row
}

pub fn all_spans(track: Track) -> List<Span> {
  var pegs = Set<Hex>()
  for piece, _ in track.laid {
    pegs.add(piece.west)
    pegs.add(piece.east)
  }

  var spans = List<Span>()
  for hex in pegs { spans.append(spans_at(track, hex)) }
  spans
}

// The pegs that a train lies along, from tail to head, with one to spare at each end. `middle` is
// the position of the train's middle in that list, which is between two pegs while it's rolling.
pub type Stretch { pegs: List<Point>, middle: F64 }

// The stretch under a train that's this far through its move from `before` to `after`.
pub fn Stretch.new(track: Track, before: Train, after: Train, progress: F64) -> Stretch {
  var hexes: List<Hex> = [before.tail, before.middle, before.head]
  var middle = 2.0
  if after.middle == before.head {
    hexes.push(after.head)
    middle += progress
  } else if after.middle == before.tail {
    hexes.insert(0, after.tail)
    middle += 1.0 - progress
  }

  behind = peg_beyond(track, hexes[1], hexes[0])
  ahead = peg_beyond(track, hexes[hexes.size - 2], hexes[hexes.size - 1])
  Stretch { pegs: [behind] + hexes.map(peg_of) + [ahead], middle }
}

// Where the rails lead next. At a dead end, that's straight on.
fn peg_beyond(track: Track, from: Hex, through: Hex) -> Point {
  next = track.exits(through).first_where(to => is_gentle(from, through, to))
  next.map(peg_of) else peg_of(from).toward(peg_of(through), 2.0)
}

// The point on the rails that's this many pieces ahead of the train's middle.
pub fn Stretch.point_at(self, ahead: F64) -> Point {
  position = @middle + ahead
  i = position.round().to_int() else panic("a train's position is a number")
  Curve.across(@pegs[i - 1], @pegs[i], @pegs[i + 1]).point_at(position - F64(i) + 0.5)
}

pub fn Stretch.heading_at(self, ahead: F64) -> F64 {
  (@point_at(ahead + 0.1) - @point_at(ahead - 0.1)).degrees()
}
