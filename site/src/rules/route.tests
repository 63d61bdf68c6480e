import ../testing/tracks { add_line, main_line, parked }

fn moves_to(track: Track, hex: Hex) -> Int? {
  routes_from(track, parked).first_where(route => route.leads_to(hex))?.length()
}

test "the train runs to the end of the line, and not across a gap" {
  var track = main_line(4)
  add_line(edit track, [Hex(12, 4), Hex(14, 4)])
  expect moves_to(track, Hex(6, 4)) == 0
  expect moves_to(track, Hex(10, 4)) == 2
  expect moves_to(track, Hex(12, 4)) is none
}

test "it takes either branch of a switch that faces it" {
  var track = main_line(4)
  add_line(edit track, [Hex(8, 4), Hex(9, 3), Hex(8, 2)])
  expect moves_to(track, Hex(8, 2)) == 3
  expect moves_to(track, Hex(10, 4)) == 2
}

test "it can't go round a hairpin" {
  var track = main_line(4)
  add_line(edit track, [Hex(10, 4), Hex(9, 3)])
  expect moves_to(track, Hex(9, 3)) is none
}

test "it backs into a switch that faces away, but only if the whole train can get past first" {
  var track = main_line(4)
  add_line(edit track, [Hex(8, 4), Hex(7, 3)])
  expect moves_to(track, Hex(7, 3)) is none

  add_line(edit track, [Hex(10, 4), Hex(12, 4)])
  expect moves_to(track, Hex(7, 3)) == 4
}

test "it goes the short way round a loop" {
  var track = main_line(3)
  add_line(edit track, [
    Hex(8, 4), Hex(9, 5), Hex(11, 5), Hex(12, 4), Hex(11, 3), Hex(9, 3), Hex(8, 4),
  ])
  expect moves_to(track, Hex(11, 3)) == 3
  expect moves_to(track, Hex(11, 5)) == 3
}
