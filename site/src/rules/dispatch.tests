import ../testing/tracks { add_line, main_line, parked }
import ./calendar { Day }

fn load_at(hex: Hex, cut_on: Day) -> Load { Load { hex, grower: :amara, cut_on } }

test "an older load comes before a nearer one" {
  loads = [load_at(Hex(8, 4), 3), load_at(Hex(14, 4), 2), load_at(Hex(10, 4), 4)]
  expect choose_errand(main_line(6), parked, loads)?.index == 1
}

test "of two that were cut on the same day, the nearer comes first" {
  loads = [load_at(Hex(14, 4), 2), load_at(Hex(10, 4), 2), load_at(Hex(12, 4), 2)]
  expect choose_errand(main_line(6), parked, loads)?.index == 1
}

test "a load beyond a hairpin is passed over, however old it is" {
  var track = main_line(4)
  add_line(edit track, [Hex(10, 4), Hex(9, 3)])
  loads = [load_at(Hex(9, 3), 1), load_at(Hex(10, 4), 5)]
  expect choose_errand(track, parked, loads)?.index == 1
  expect choose_errand(track, parked, loads[..1]) is none
}

test "there's no errand when nothing is waiting" {
  expect choose_errand(main_line(4), parked, []) is none
}
