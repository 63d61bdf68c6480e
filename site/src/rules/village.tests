import ./layouts { main_line }

const yard = Hex(2, 4)

test "settlers come after eight days and not seven, and keep their distance from each other" {
  var villages = List<Village>()
  settle(edit villages, main_line(9), 7, yard)
  expect villages.is_empty()
  settle(edit villages, main_line(9), 8, yard)
  expect villages.map(village => village.platform.west) == [Hex(18, 4), Hex(10, 4), Hex(2, 4)]
  settle(edit villages, main_line(9), 9, yard)
  expect villages.size == 3
}

fn families_each_night(edit village: Village, service: Service, nights: Int) -> List<Int> {
  var counts = List<Int>()
  for _ in 0..nights {
    village.pass_night(service)
    counts.push(village.families)
  }

  counts
}

test "a village grows while trains call, empties without its track, and can fill again" {
  var village = Village { platform: Piece(Hex(2, 4), Hex(4, 4)) }
  expect families_each_night(edit village, :served, 6) == [2, 2, 3, 3, 3, 4]
  expect families_each_night(edit village, :cut_off, 3) == [4, 4, 4]
  expect families_each_night(edit village, :lifted, 5) == [3, 2, 1, 0, 0]
  expect families_each_night(edit village, :served, 3) == [0, 0, 1]
  expect village.cottages == 4
  expect families_each_night(edit village, :served, 30).last() == 6
}

test "the seventeenth village isn't mistaken for the first" {
  expect name(0) == "Patience" and name(15) == "Buffer's End"
  expect name(16) == "Patience 2" and name(33) == "Stay-a-While 3"
}
