// The valleys that can be played, and the parts of them that never change.
import ./hex { Hex }
import ./track { Piece }

pub table Grower | title: Str {
  amara          | "Amara"
  baptiste       | "Baptiste"
  chandra        | "Chandra"
  devi           | "Devi"
  esteban        | "Esteban"
  farida         | "Farida"
  gopal          | "Gopal"
  hana           | "Hana"
}

pub type Ground = grass | field(Grower) | yard | ford | mill | water | trees | rocks

pub fn Ground.can_bear_track(self) -> Bool {
  match self {
    :grass | :field(_) | :yard | :ford => true
    :mill | :water | :trees | :rocks => false
  }
}

pub table Valley | title: Str         | description: Str {
  sweetwater     | "Sweetwater Flats" | "Open country, and a river with two fords."
  heron_lake     | "Heron Lake"       | "The far fields lie the long way round the water."
  dragons_back   | "Dragon's Back"    | "A rocky ridge, with three narrow ways through."
}

// In a map, a letter is a plot that belongs to the grower with that initial, and M is the mill's
// yard. `ground_for` has the other signs.
const sweetwater_map = """
  T T c c . . T ~ . e e T
   T c c . f f . ~ . e e ^
  . . . . f f . . = . . .
   # # . . . a a ~ . h h .
  . M . . . a a . ~ . h h
   . . . . . . . . ~ . . .
  . g g . b b . . = . . T
   g g . . b b . ~ . d d .
  T . . ^ . . T ~ . d d T
  """

const heron_lake_map = """
  T . d d . . e e . . T T
   T d d . . . e e . g g T
  . . . . . . . . . g g .
   c c . . ~ ~ ~ T . . . .
  c c . . ~ ~ ~ ~ ~ = ~ ~
   . . . . T ~ ~ ^ . . . .
  # # . . . . . . . . f f
   M . . . a a . b b . f f
  T h h h h a a . b b . T
  """

const dragons_back_map = """
  T f f . ~ T . . e e h h
   f f . = . b b . e e h h
  . . . ~ . b b . . . . T
   ~ = ~ ^ . . . . T . . .
  . . . ^ ^ ^ . ^ ^ . d d
   c c . ^ ^ . . ^ ^ . d d
  c c # # . . . a a . . .
   . . M . . . a a ^ . g g
  T T . . . . T ^ ^ . g g
  """

fn ground_for(sign: u8) -> Ground {
  match sign {
    '.' => :grass
    'a'..='h' => :field(Grower.all[sign - 'a'])
    'M' => :yard
    '=' => :ford
    '#' => :mill
    '~' => :water
    'T' => :trees
    '^' => :rocks
    else => panic("a map has an unknown sign")
  }
}

fn read_map(map: Str) -> Map<Hex, Ground> {
  var land = Map<Hex, Ground>()
  for row, line in map.lines() {
    for column, sign in line.bytes {
      if sign != ' ' { land[Hex(column, row)] = ground_for(sign) }
    }
  }

  land
}

const lands: List<Map<Hex, Ground>> = [
  read_map(sweetwater_map),
  read_map(heron_lake_map),
  read_map(dragons_back_map),
]

pub fn Valley.ground_at(self, hex: Hex) -> Ground? { lands[Int(self)].get(hex) }

pub fn Valley.is_at_ford(self, piece: Piece) -> Bool {
  @ground_at(piece.west) == :ford or @ground_at(piece.east) == :ford
}

// The hexagons whose ground passes the test, in reading order.
pub fn Valley.hexes_where(self, is_wanted: fn(Ground) -> Bool) -> List<Hex> {
  var hexes = List<Hex>()
  for hex, ground in lands[Int(self)] {
    if is_wanted(ground) { hexes.push(hex) }
  }

  hexes
}

// These are found by the build, so it fails if a map has no yard.
const yards: List<Hex> = Valley.all.map(valley => valley.hexes_where(ground => ground == :yard)[0])

pub fn Valley.yard(self) -> Hex { yards[Int(self)] }

pub fn Valley.fields(self) -> List<Hex> {
  claim every hex: Hex { result.has(hex) == (@ground_at(hex) is some(:field(_))) }

  @hexes_where(ground => ground is :field(_))
}

pub fn Valley.field_of(self, grower: Grower) -> List<Hex> {
  claim every hex: Hex { result.has(hex) == (@ground_at(hex) == :field(grower)) }

  @hexes_where(ground => ground == :field(grower))
}
