// Turns a click or a drag on the map into places for track.
import ../rules/hex { Hex, is_gentle, last_column, last_row }
import ../rules/route { routes_from }
import ../rules/track { Piece, Track }
import ../rules/train { Train }
import ./geometry { Point, middle_of, peg_of }

// How close the pointer has to be to a peg for a click to mean that peg, and for a drag to catch
// it.
const click_reach = 18.0
const drag_reach = 32.0

// A click this close to the middle of a place always means that place.
const bullseye = 8.0

fn distance(point: Point, hex: Hex) -> F64 { (peg_of(hex) - point).length() }

fn hex_near(point: Point) -> Hex {
  var best = Hex(0, 0)
  for row in 0..=last_row {
    for column in (row % 2)..=last_column by 2 {
      if distance(point, Hex(column, row)) < distance(point, best) { best = Hex(column, row) }
    }
  }

  best
}

// The place that a click here means. That's the nearest, unless one is likelier: a click on a laid
// peg means a piece that's there, and one in a hexagon just beyond the line means to extend it.
pub fn place_near(point: Point, track: Track, train: Train) -> Piece {
  hex = hex_near(point)
  sides = hex.neighbors().sorted_by(side => (middle_of(Piece(hex, side)) - point).length())
  nearest = Piece(hex, sides[0])
  if (middle_of(nearest) - point).length() <= bullseye { return nearest }

  is_on_peg = distance(point, hex) <= click_reach
  var likelier: Hex? = none
  if track.covers(hex) {
    if is_on_peg { likelier = sides.first_where(side => track.joins(hex, side)) }
  } else if is_on_peg or not track.covers(sides[0]) {
    likelier = quickest_approach(hex, track, train)
  }

  Piece(hex, likelier else sides[0])
}

// The peg from which one new piece would bring the train to this hexagon soonest.
fn quickest_approach(hex: Hex, track: Track, train: Train) -> Hex? {
  for route in routes_from(track, train) {
    position = route.end()
    for end in [position.tail, position.head] {
      if is_gentle(position.middle, end, hex) { return end }
    }
  }

  none
}

// A press of the pointer. It's a click until it catches a second peg, and then it's a drag.
pub type Stroke { start: Point, pegs: List<Hex>, is_drag: Bool = false }

pub fn Stroke.new(start: Point) -> Stroke { Stroke { start, pegs: [hex_near(start)] } }

// A quick drag may skip pegs, which are filled in. Going back to a peg drops all that came after
// it.
pub fn Stroke.move_to(edit self, point: Point) {
  target = hex_near(point)
  if distance(point, target) > drag_reach { return }
  while @pegs.last() is some(end) and end != target {
    next = end.neighbors().sorted_by(side => distance(peg_of(target), side))[0]
    if @pegs.find(next) is some(index) { @pegs.truncate(index + 1) } else { @pegs.push(next) }
    @is_drag = true
  }
}

pub fn Stroke.places(self, track: Track, train: Train) -> List<Piece> {
  if not @is_drag { return [place_near(@start, track, train)] }
  List.filled_by(@pegs.size - 1, i => Piece(@pegs[i], @pegs[i + 1]))
}
