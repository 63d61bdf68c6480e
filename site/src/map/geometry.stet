// Where things are in the picture.
import math { pi }
import ../rules/hex { Hex, last_column, last_row }
import ../rules/track { Piece }

const column_width = 42.0
const row_height = 73.0
const side_margin = 54.0
const top_margin = 66.0

// The distance from a hexagon's peg to its corners.
pub const hex_radius = 48.5

pub const map_width: F64 = 2.0 * side_margin + column_width * F64(last_column)
pub const map_height: F64 = 2.0 * top_margin + row_height * F64(last_row)

pub data Point { x: F64, y: F64 }
pub Point is vector

pub fn Point.new(x: F64, y: F64) -> Point { Point { x, y } }

pub fn Point.length(self) -> F64 { (@x * @x + @y * @y).sqrt() }

pub fn Point.degrees(self) -> F64 { @y.atan2(@x) * 180.0 / pi }

// The direction at right angles to this one, with a length of 1.
pub fn Point.normal(self) -> Point { Point(-@y, @x) / @length() }

pub fn Point.toward(self, other: Point, fraction: F64) -> Point { self + (other - self) * fraction }

// The point as it's written in a path.
pub fn Point.pair(self) -> Text { "{@x.to_fixed(1)},{@y.to_fixed(1)}" }

// The transform that moves a drawing from the origin to this point.
pub fn Point.translation(self) -> Text { "translate({@pair()})" }

pub fn peg_of(hex: Hex) -> Point {
  Point(side_margin + column_width * F64(hex.column), top_margin + row_height * F64(hex.row))
}

pub fn middle_of(piece: Piece) -> Point { peg_of(piece.west).toward(peg_of(piece.east), 0.5) }

fn corners(center: Point, radius: F64) -> List<Point> {
  List.filled_by(6, i => {
    angle = pi / 3.0 * F64(i)
    center + Point(angle.sin(), -angle.cos()) * radius
  })
}

// The points of a hexagon round the origin, for a <polygon>.
pub fn outline(radius: F64) -> Text {
  corners(Point(0.0, 0.0), radius).map(corner => corner.pair()).join(" ")
}

// A number from -1 to 1 that looks random, but is always the same for this hexagon and salt.
pub fn wobble(hex: Hex, salt: Int) -> F64 {
  noise = (F64(hex.column * 127 + hex.row * 311 + salt * 74)).sin() * 43758.5
  2.0 * (noise - noise.floor()) - 1.0
}

// A quadratic curve, which track, rivers and the train all follow across a hexagon.
pub data Curve { from: Point, control: Point, to: Point }

// The curve across the middle hexagon, from its border with one neighbor to that with the other.
pub fn Curve.across(before: Point, middle: Point, after: Point) -> Curve {
  Curve { from: middle.toward(before, 0.5), control: middle, to: middle.toward(after, 0.5) }
}

pub fn Curve.straight(from: Point, to: Point) -> Curve {
  Curve { from, control: from.toward(to, 0.5), to }
}

pub fn Curve.path(self) -> Text { "M{@from.pair()} Q{@control.pair()} {@to.pair()}" }

pub fn Curve.point_at(self, fraction: F64) -> Point {
  @from.toward(@control, fraction).toward(@control.toward(@to, fraction), fraction)
}

// The parallel curve, this far to one side.
pub fn Curve.shifted(self, distance: F64) -> Curve {
  at_start = (@control - @from).normal()
  at_end = (@to - @control).normal()
  miter = (at_start + at_end) / (1.0 + at_start.x * at_end.x + at_start.y * at_end.y)
  Curve {
    from: @from + at_start * distance,
    control: @control + miter * distance,
    to: @to + at_end * distance,
  }
}
