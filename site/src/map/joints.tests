import ../testing/tracks { add_line, main_line, parked }

fn shapes_at(track: Track, hex: Hex) -> List<Shape> { spans_at(track, hex).map(span => span.shape) }

test "pieces join into a straight, a curve or a switch" {
  var track = main_line(3)
  expect shapes_at(track, Hex(6, 4)) == [:straight]
  expect shapes_at(track, Hex(8, 4)) == [:dead_end]
  add_line(edit track, [Hex(8, 4), Hex(9, 3)])
  expect shapes_at(track, Hex(8, 4)) == [:curve]
  add_line(edit track, [Hex(8, 4), Hex(10, 4)])
  expect shapes_at(track, Hex(8, 4)) == [:straight, :curve]
}

test "pieces that meet too sharply don't join" {
  var track = main_line(3)
  add_line(edit track, [Hex(8, 4), Hex(7, 3)])
  expect shapes_at(track, Hex(8, 4)) == [:hairpin, :hairpin]
}

test "a rolling train is drawn part of the way along, in either direction" {
  backed_up = Train(Hex(4, 4), Hex(6, 4), Hex(8, 4))
  expect Stretch(main_line(3), parked, parked, 0.25).point_at(0.0).pair() == "222.0,358.0"
  expect Stretch(main_line(3), parked, backed_up, 0.25).point_at(0.0).pair() == "243.0,358.0"
  expect Stretch(main_line(3), backed_up, parked, 0.25).point_at(0.0).pair() == "285.0,358.0"
  expect Stretch(main_line(3), backed_up, parked, 0.25).point_at(0.5).pair() == "243.0,358.0"
}
