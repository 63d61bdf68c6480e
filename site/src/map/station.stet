// Where a platform stands beside its piece.
import ../rules/track { Piece }
import ./clutter { Kind, Patch, Thing }
import ./geometry { Point, middle_of, peg_of }

// The outline of the drawing in settlements.stet.
pub const shelter_shape = Patch(0.0, -10.5, 15.0, 11.5)

// `rails` is the point on or by the track that the platform is level with. `along` is the direction
// of the track, and `side` is that of the platform from it.
pub data Station { rails: Point, along: Point, side: Point }

// A platform is at its piece's middle, on the far side so that it hides no train. If that's in the
// water, it crosses the track or moves along it, to the nearest dry spot that blocks the least. If
// the rails curve across all of those, it stands back from its piece.
pub fn Station.new(piece: Piece, things: [Thing]) -> Station {
  (middle, length) = (middle_of(piece), peg_of(piece.east) - peg_of(piece.west))
  along = length / length.length()
  usual = Station { rails: middle, along, side: along.normal() * -1.0 }
  if usual.overlap(things, :water) == 0 { return usual }

  nearby = things.filter(thing => (thing.patch.center - middle).length() < 150.0)
  for setback in [0.0, 6.0, 12.0, 18.0] {
    choice = usual.best_move(setback, nearby)
    if choice.overlap(nearby, :water) == 0 and not choice.is_across_rails(nearby) { return choice }
  }

  usual.best_move(0.0, nearby)
}

// The best spot on either side of the piece, this much farther out from it than usual.
fn Station.best_move(self, setback: F64, things: [Thing]) -> Station {
  var choices = List<Station>()
  for shift in [0.0, 10.0, -10.0, 20.0, -20.0, 30.0, -30.0, 40.0, -40.0] {
    for side in [@side, @side * -1.0] {
      choices.push(Station { rails: @rails + @along * shift + side * setback, along: @along, side })
    }
  }

  choices.min_by(choice => choice.faults(things)) else self
}

fn Station.faults(self, things: [Thing]) -> (Int, Bool, Int) {
  (@overlap(things, :water), @is_across_rails(things), @overlap(things, :rails))
}

// Any platform touches the bed of its track, so this tries a line a little in from its edge.
fn Station.is_across_rails(self, things: [Thing]) -> Bool {
  line = [-23.0, -11.5, 0.0, 11.5, 23.0].map(at => @point_at(at) - @side * 2.0)
  parts = line.map(point => Patch(point.x, point.y, 0.0, 0.0))
  things.any(thing => thing.kind == :rails and parts.any(part => thing.touches(part)))
}

// A point on the platform, this far along it from its middle.
pub fn Station.point_at(self, distance: F64) -> Point { @rails + @side * 18.0 + @along * distance }

// On the near side, the shelter stands back so that its roof is clear of the rails.
pub fn Station.shelter(self) -> Point {
  @rails + if @side.y < 0.0 { @side * 20.0 } else { @side * 28.0 + Point(0.0, 22.0) }
}

// The signal stands by the shelter, with its arm away from the track. This is 1 if that's east.
pub fn Station.outward(self) -> F64 {
  if @side.x < -0.1 { -1.0 } else { 1.0 }
}

pub fn Station.signal(self) -> Point { @shelter() + Point(20.0 * @outward(), 0.0) }

// How much the platform's edges, its shelter and its signal touch things of this kind.
fn Station.overlap(self, things: [Thing], kind: Kind) -> Int {
  edges =
    [-23.0, 0.0, 23.0].flat_map(at => [@point_at(at) + @side * 6.0, @point_at(at) - @side * 6.0])
  parts = (edges + [@signal()]).map(point => Patch(point.x, point.y, 0.0, 0.0))
    + [shelter_shape.moved_by(@shelter())]
  things.sum(thing => if thing.kind == kind { parts.count(part => thing.touches(part)) } else { 0 })
}
