// The land is a grid of hexagons, each with a surveyor's peg in its middle. A column is half a
// hexagon wide, so neighbors in a row are two columns apart, and each row is offset by one.

pub const last_column = 23
pub const last_row = 8

pub type Column = Int where 0 <= it <= last_column
pub type Row = Int where 0 <= it <= last_row

pub data Hex { column: Column, row: Row }

pub fn Hex.new(column: Column, row: Row) -> Hex { Hex { column, row } }

pub fn Hex.is_beside(self, other: Hex) -> Bool {
  across = (@column - other.column).abs()
  down = (@row - other.row).abs()
  (across == 2 and down == 0) or (across == 1 and down == 1)
}

pub fn Hex.neighbors(self) -> List<Hex> {
  claim every other: Hex { result.has(other) == @is_beside(other) }

  var found = List<Hex>()
  add_if_on_map(edit found, @column + 2, @row)
  add_if_on_map(edit found, @column + 1, @row + 1)
  add_if_on_map(edit found, @column - 1, @row + 1)
  add_if_on_map(edit found, @column - 2, @row)
  add_if_on_map(edit found, @column - 1, @row - 1)
  add_if_on_map(edit found, @column + 1, @row - 1)
  found
}

fn add_if_on_map(edit hexes: List<Hex>, column: Int, row: Int) {
  if 0 <= column <= last_column and 0 <= row <= last_row { hexes.push(Hex(column, row)) }
}

// The number of steps from one hexagon to the other.
pub fn Hex.distance_to(self, other: Hex) -> Int {
  across = (@column - other.column).abs()
  down = (@row - other.row).abs()
  down + max(0, across - down) / 2
}

// These three facts leave only one thing that a distance can be: the fewest steps from peg to peg.
pub proof fn distance_counts_steps(from: Hex, to: Hex) {
  require (from.column + from.row) % 2 == (to.column + to.row) % 2  // They're on the same grid.
  claim from.distance_to(to) >= 0 and (from.distance_to(to) == 0) == (from == to)
  claim every next: Hex {
    if from.is_beside(next) { from.distance_to(to) <= next.distance_to(to) + 1 }
  }

  claim from == to or any next: Hex {
    from.is_beside(next) and from.distance_to(to) == next.distance_to(to) + 1
  }

  if from == to { return }
  across = if to.column > from.column or from.column == 0 { 1 } else { -1 }
  down = if to.row > from.row { 1 } else { -1 }
  nearer = if to.row == from.row {
    Hex(from.column + 2 * across, from.row)
  } else {
    Hex(from.column + across, from.row + down)
  }

  prove from.is_beside(nearer) and from.distance_to(to) == nearer.distance_to(to) + 1
}

// Whether a train can run through these three pegs, in a straight line or round a curve.
pub fn is_gentle(from: Hex, through: Hex, to: Hex) -> Bool {
  claim result
    == (from.is_beside(through) and through.is_beside(to) and keeps_heading(from, through, to))

  from.is_beside(through) and through.is_beside(to) and from != to and not from.is_beside(to)
}

// Whether the turn is less than a right angle, by the dot product of its two legs. A row is √3
// times as tall as a column is wide.
pub spec fn keeps_heading(from: Hex, through: Hex, to: Hex) -> Bool {
  across = (through.column - from.column) * (to.column - through.column)
  down = (through.row - from.row) * (to.row - through.row)
  across + 3 * down > 0
}
