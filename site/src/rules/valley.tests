test "each map is full, and gives each grower four plots" {
  valley = Valley.all[each(0..3)]
  hexes = valley.hexes_where(_ => true)
  expect hexes.size == 12 * 9 and hexes.all(hex => hex.column % 2 == hex.row % 2)
  expect Grower.all.all(grower => valley.field_of(grower).size == 4)
}

test "the mill stands just north of its yard" {
  valley = Valley.all[each(0..3)]
  expect valley.hexes_where(ground => ground == :yard) == [valley.yard()]
  Hex { column, row } = valley.yard()
  expect valley.hexes_where(ground => ground == :mill)
    == [Hex(column - 1, row - 1), Hex(column + 1, row - 1)]
}
