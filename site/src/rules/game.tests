import random
import ../testing/games { first_line_on, lay_through, run_until }
import ../testing/wrecker

test "the engine goes out to a load, and brings it home fresh" {
  var game = Game(:sweetwater)
  lay_through(edit game, [Hex(8, 4), Hex(10, 4)])
  load = Load { hex: Hex(10, 4), grower: :amara, cut_on: 1 }
  jobs = game.run_day().map(step => step.job)
  expect jobs
    == [:fetching(load), :fetching(load), :loading(load), :going_home, :going_home, :unloading(10)]
  expect game.sacks() == 10 and game.day == 2
}

test "cane that has waited three nights makes three sacks fewer" {
  var game = first_line_on(4)
  lay_through(edit game, [Hex(8, 4), Hex(10, 4)])
  game.run_day()
  expect game.sacks() == 7
}

test "a load lasts six nights, and one more for each that its plot is under track, up to ten" {
  (held_back, nights) = each((0, 6), (1, 7), (3, 9), (4, 10), (9, 10))
  load = Load { hex: Hex(10, 4), grower: :amara, cut_on: 1 }
  stray = Piece(Hex(9, 5), load.hex)
  var game = Game(:sweetwater)
  game.lay(stray)
  run_until(edit game, 1 + held_back)
  game.lift(stray)
  run_until(edit game, nights)
  expect game.waiting.has(load) and game.receipts.all(receipt => receipt.load != load)
  game.run_day()
  expect not game.waiting.has(load) and game.receipts.has(Receipt { load, sacks: 0 })
}

test "the engine loads older cane first, and carries three loads at a time" {
  var game = Game(:sweetwater)
  game.run_day()
  lay_through(edit game, [Hex(8, 4), Hex(10, 4), Hex(12, 4)])
  lay_through(edit game, [Hex(10, 4), Hex(11, 3), Hex(13, 3)])
  var story = List<Text>()
  for step in game.run_day() {
    if step.job is :loading(load) { story.push("day {load.cut_on}") }
    if step.job is :unloading(sacks) { story.push("{sacks} sacks") }
  }

  // The first trip takes twelve steps, which leaves just enough to go back for the fourth load.
  expect story == ["day 1", "day 1", "day 2", "28 sacks", "day 2"]
}

test "a train that's cut off from the mill waits with its load, which goes on losing sweetness" {
  var game = Game(:sweetwater)
  lay_through(edit game, [Hex(8, 4), Hex(10, 4)])
  for _ in 0..3 { _ = game.work() }
  game.lift(Piece(Hex(2, 4), Hex(4, 4)))
  run_until(edit game, 3)
  expect game.aboard.size == 1 and game.sacks() == 0

  lay_through(edit game, [Hex(2, 4), Hex(4, 4)])
  game.run_day()
  expect game.aboard.is_empty() and game.sacks() == 8
}

test "track crosses a ford, but not water, trees, the mill or standing cane" {
  var game = Game(:sweetwater)
  game.lay(Piece(Hex(14, 2), Hex(16, 2)))
  expect game.lay(Piece(Hex(14, 4), Hex(16, 4))) fails Refusal.rough_ground
  expect game.lay(Piece(Hex(1, 1), Hex(2, 2))) fails Refusal.rough_ground
  expect game.lay(Piece(Hex(2, 4), Hex(3, 3))) fails Refusal.rough_ground
  expect game.lay(Piece(Hex(7, 5), Hex(8, 6))) fails Refusal.standing_cane
}

test "nothing changes once the year is over" {
  var game = first_line_on(32)
  expect not game.is_over()
  game.run_day()
  closed = copy game
  expect game.lay(Piece(Hex(8, 4), Hex(9, 5))) fails Refusal.year_over
  expect game.lift(Piece(Hex(6, 4), Hex(8, 4))) fails Refusal.year_over
  expect game.run_day().is_empty() and game == closed
}

test "the first line has a village by the start of the second season" {
  var game = first_line_on(8)
  expect game.villages.is_empty()
  game.run_day()
  expect game.villages == [Village { platform: Piece(Hex(6, 4), Hex(8, 4)) }]
  expect game.families_served() == 2

  game.lift(Piece(Hex(6, 4), Hex(8, 4)))
  expect game.families_served() == 0
  game.run_day()
  expect game.villages[0].families == 1
}

test "a stray piece attracts a village too, but one that isn't served and doesn't grow" {
  var game = Game(:sweetwater)
  game.lay(Piece(Hex(18, 2), Hex(20, 2)))
  run_until(edit game, 10)
  game.set_signal(1)
  run_until(edit game, 13)
  expect game.villages.map(village => (game.service_at(village), Int(village.families)))
    == [(:cut_off, 1), (:served, 3)]
  expect game.families_served() == 3
}

test "a piece that spends a night in the shed starts its season again" {
  stray = Piece(Hex(18, 2), Hex(20, 2))
  var game = Game(:sweetwater)
  game.lay(stray)
  run_until(edit game, 6)
  game.lift(stray)
  game.run_day()
  game.lay(stray)
  run_until(edit game, 14)
  expect not game.villages.any(village => village.platform == stray)
  game.run_day()
  expect game.villages.any(village => village.platform == stray)
}

test "a piece that's lifted and put straight back still gets the village that was camped by it" {
  var game = Game(:sweetwater)
  lay_through(edit game, [Hex(9, 3), Hex(8, 4), Hex(9, 5)])
  run_until(edit game, 8)
  campsite = game.campsites()[0]
  game.lift(campsite)
  game.lay(campsite)
  game.run_day()
  expect game.villages.map(village => village.platform) == [campsite]
}

test "each valley's first line lies on open ground" {
  game = Game(Valley.all[each(0..3)])
  pegs = game.railway.track.laid.keys().flat_map(piece => [piece.west, piece.east])
  expect pegs.size == 6 and pegs.all(peg => game.valley.ground_at(peg) is some(:grass | :yard))
}

test "track that's left beside a deserted village attracts people" {
  var game = first_line_on(9)
  game.lift(Piece(Hex(6, 4), Hex(8, 4)))
  run_until(edit game, 29)
  expect game.families_served() == 6
}

test "however villages come and go, tents stand just where the next two days' will be founded" {
  set_time_limit(120s)
  var rng = random.new(each(0..4))
  var game = Game(Valley.all[each(0..3)])
  while not game.is_over() {
    wrecker.move_track(edit game, edit rng)
    var later = copy game
    run_until(edit later, game.day + 2)
    expect game.campsites() == later.villages[game.villages.size..].map(village => village.platform)
    game.run_day()
  }

  expect game.campsites().is_empty() and game.villages.any(village => village.is_ruin)
}

test "a family that returns on the night that settlers are due saves its village" {
  (platform, rival) = (Piece(Hex(13, 5), Hex(15, 5)), Piece(Hex(12, 6), Hex(14, 6)))
  line = [Hex(8, 4), Hex(9, 5), Hex(11, 5), Hex(13, 5), Hex(15, 5)]
  var game = Game(:sweetwater)
  lay_through(edit game, line)
  run_until(edit game, 5)
  game.lay(rival)
  run_until(edit game, 9)
  game.lift(platform)

  // The market closes on the night of day 12.
  is_late = each(false, true)
  run_until(edit game, if is_late { 13 } else { 12 })
  game.lay(platform)
  run_until(edit game, 14)
  expect game.villages[0].is_ruin == is_late
  expect game.villages.any(village => village.platform == rival) == is_late
}
