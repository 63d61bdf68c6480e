import ../testing/tracks { main_line }

const yard = Hex(2, 4)

test "settlers come after eight days and not seven, and keep their distance from each other" {
  var villages = List<Village>()
  settle(edit villages, main_line(9), 7, yard)
  expect villages.is_empty()
  settle(edit villages, main_line(9), 8, yard)
  expect villages.map(village => village.platform.west) == [Hex(18, 4), Hex(10, 4), Hex(2, 4)]
  settle(edit villages, main_line(9), 9, yard)
  expect villages.size == 3
}

fn families_each_night(edit village: Village, service: Service, nights: [Turnout?]) -> List<Int> {
  var counts = List<Int>()
  for turnout in nights {
    village.pass_night(service, turnout)
    counts.push(village.families)
  }

  counts
}

test "a village grows or shrinks by its turnout, from one family to six" {
  service = each(Service.served, Service.cut_off)
  var village = Village { platform: Piece(Hex(2, 4), Hex(4, 4)) }
  expect families_each_night(edit village, service, [none, none, none, :mixed]) == [2, 2, 2, 2]
  expect families_each_night(edit village, service, [:empty, :empty, :full]) == [1, 1, 2]
  expect families_each_night(edit village, service, [:full, :full, :full, :full, :full, :empty])
    == [3, 4, 5, 6, 6, 5]
  expect village.cottages == 6
}

test "a village empties without its track, a family a night, and can fill again at a market" {
  var village = Village { platform: Piece(Hex(2, 4), Hex(4, 4)), families: 4, cottages: 4 }
  expect families_each_night(edit village, :lifted, [:empty, :full, none, none, :mixed])
    == [3, 2, 1, 0, 0]
  expect families_each_night(edit village, :cut_off, [:full, :mixed]) == [0, 0]
  expect families_each_night(edit village, :served, [none, :empty]) == [0, 1]
  expect village.cottages == 4

  var ruin = Village { ..village, families: 0, is_ruin: true }
  expect families_each_night(edit ruin, :served, [:full, :mixed, :empty]) == [0, 0, 0]
}

test "the seventeenth village isn't mistaken for the first" {
  expect village_name(0) == "Patience" and village_name(15) == "Buffer's End"
  expect village_name(16) == "Patience 2" and village_name(33) == "Stay-a-While 3"
}
