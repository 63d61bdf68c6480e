test "a hexagon has six neighbors, or fewer at the edge of the map" {
  expect Hex(4, 4).neighbors().size == 6
  expect Hex(0, 0).neighbors() == [Hex(2, 0), Hex(1, 1)]
}

test "distance counts steps" {
  expect Hex(2, 4).distance_to(Hex(8, 4)) == 3
  expect Hex(2, 4).distance_to(Hex(2, 0)) == 4
  expect Hex(2, 4).distance_to(Hex(7, 5)) == 3
}

test "a train heading east can go straight on, or bear left or right" {
  (from, through) = (Hex(2, 4), Hex(4, 4))
  ways_on = through.neighbors().filter(to => is_gentle(from, through, to))
  expect ways_on == [Hex(6, 4), Hex(5, 5), Hex(5, 3)]
}
