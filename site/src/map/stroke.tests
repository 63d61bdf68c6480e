import ../testing/tracks { main_line, parked }

test "a click halfway between two pegs means the piece between them" {
  hex = Hex(10, 4)
  piece = Piece(hex, hex.neighbors()[each(0..6)])
  expect place_near(middle_of(piece), Track(), parked) == piece
}

test "a click anywhere in the hexagon beyond the line extends it" {
  point = peg_of(Hex(10, 4)) + Point(each(-20.0, 0.0, 20.0), each(-28.0, 0.0, 28.0))
  expect place_near(point, main_line(3), parked) == Piece(Hex(8, 4), Hex(10, 4))
}

test "a click on a peg beside the end of the line makes a switch, and not a hairpin" {
  point = peg_of(Hex(7, 3)) + Point(6.0, 6.0)
  expect place_near(point, main_line(3), parked) == Piece(Hex(6, 4), Hex(7, 3))
}

test "a click on a peg beside the line makes a switch that faces the train" {
  point = peg_of(Hex(7, 3)) + Point(6.0, 6.0)
  expect place_near(point, main_line(6), parked) == Piece(Hex(6, 4), Hex(7, 3))
}

test "a click on the last peg means the last piece" {
  point = peg_of(Hex(8, 4)) + Point(9.0, 0.0)
  expect place_near(point, main_line(3), parked) == Piece(Hex(6, 4), Hex(8, 4))
}

test "a drag fills in the pegs that it skips, and shortens as it comes back" {
  var stroke = Stroke(peg_of(Hex(2, 4)))
  stroke.move_to(peg_of(Hex(8, 4)))
  expect stroke.places(Track(), parked) == main_line(3).laid.keys()
  stroke.move_to(peg_of(Hex(4, 4)))
  expect stroke.places(Track(), parked) == main_line(1).laid.keys()
  stroke.move_to(peg_of(Hex(2, 4)))
  expect stroke.places(Track(), parked).is_empty()
}

test "no drag, on the map or off it, marks a place twice" (points: List<(u8, u8)>) {
  var stroke = Stroke(Point(-50.0, 300.0))
  for (x, y) in points {
    stroke.move_to(Point(F64(x) * 5.0 - 50.0, F64(y) * 4.0 - 50.0))
  }

  places = stroke.places(Track(), parked)
  expect Set.of(places).size == places.size
}
