test "a piece goes from the shed to the ground and back, whichever end it's named from" {
  var track = Track()
  track.lay(Piece(Hex(2, 4), Hex(3, 3)), 5)
  expect track.in_shed == 29
  expect track.exits(Hex(3, 3)) == [Hex(2, 4)]
  expect track.covers(Hex(2, 4)) and not track.covers(Hex(4, 4))

  expect track.lift(Piece(Hex(3, 3), Hex(2, 4))) == 5
  expect track == Track()
}
