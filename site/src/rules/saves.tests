// A saved game may have been damaged, or edited by hand.
import json
import ../testing/games { at_the_ford, families, first_line_on, long_line_on, passengers }
import ../testing/old_saves { day_11_before_markets, day_27_before_floods, day_28_before_floods }
import ./game { Game }
import ./hex { Hex }
import ./track { Piece }

// Whether the game's save can still be read once some of its text has been replaced.
fn is_read_with(game: Game, honest: Str, forged: Str) -> Bool {
  save = json.encode(game)
  expect save.contains(honest) and json.try_decode<Game>(save) == game
  edited = save.replace(honest, forged)
  expect json.parse(edited) succeeds
  json.try_decode<Game>(edited) is not none
}

fn as_saved(piece: Piece) -> Text {
  ends = [piece.west, piece.east].map(hex => "\{\"column\":{hex.column},\"row\":{hex.row}}")
  `{"west":` + ends[0] + `,"east":` + ends[1] + "}"
}

test "a save is refused unless its plots are its valley's" {
  game = Game(:sweetwater)
  plot = `[{"column":10,"row":4},{"grower":"amara","days_to_cut":15}],`
  on_grass = `[{"column":0,"row":2},{"grower":"amara","days_to_cut":15}],`
  expect not is_read_with(game, "sweetwater", "heron_lake")
  expect not is_read_with(game, plot, "")
  expect not is_read_with(game, plot, plot + on_grass)
  expect not is_read_with(game, plot, on_grass)
  expect not is_read_with(game, plot, plot.replace("amara", "hana"))
  expect is_read_with(game, plot, plot.replace("15", "14"))
}

test "a save is refused if a piece is misdated, or the gang's books are wrong" {
  (fresh, lifted) = (Piece(Hex(8, 4), Hex(10, 4)), Piece(Hex(6, 4), Hex(8, 4)))
  var game = Game(:sweetwater)
  game.run_day()
  game.lay(fresh)
  game.lift(lifted)
  (new_place, old_place) = (as_saved(fresh), as_saved(lifted))
  under_engine = as_saved(Piece(Hex(2, 4), Hex(4, 4)))
  expect is_read_with(game, "[{under_engine},1]", "[{under_engine},2]")
  expect not is_read_with(game, "[{under_engine},1]", "[{under_engine},3]")
  expect not is_read_with(game, "[{new_place},2]", "[{new_place},1]")
  expect not is_read_with(game, "[{old_place},1]", "[{old_place},3]")
  expect not is_read_with(game, "[{new_place}]", "[{old_place}]")
  expect not is_read_with(game, "[{old_place},1]", "[{new_place},1]")
}

test "a save is refused if its loads, books or villages couldn't have come about" {
  game = first_line_on(11)
  expect is_read_with(game, `"cut_on":6}`, `"cut_on":11}`)
  expect not is_read_with(game, `"cut_on":6}`, `"cut_on":12}`)
  expect not is_read_with(game, `"cut_on":1}`, `"cut_on":12}`)
  expect not is_read_with(game, `"families":2`, `"families":3`)
  expect not is_read_with(game, `"is_ruin":false`, `"is_ruin":true`)
  expect not is_read_with(game, `"sacks":0`, `"sacks":-1`)

  // This once made the page panic.
  expect not is_read_with(game, `"sacks":0`, `"sacks":9000000000000000000`)
}

test "a save is refused if it has a load or a village twice" {
  game = first_line_on(9)
  load = `{"hex":{"column":11,"row":7},"grower":"baptiste","cut_on":4},`
  expect not is_read_with(game, load, load + load)
  village = `{"platform":` + as_saved(game.villages[0].platform)
  expect not is_read_with(game, village, village + "}," + village)
}

// The first two villages' passengers as they're saved, with the rest of each six still waiting.
fn parties_aboard(first: Int, second: Int) -> Text {
  parties = [first, second].map(
    aboard => `{"sent":6,"waiting":`
      + "{6 - aboard},\"aboard\":{aboard}"
      + `,"arrived":0,"missed":0}`
  )
  `"parties":[` + parties.join(",") + "]"
}

test "a save is refused if its passengers don't add up, or couldn't be where they are" {
  game = first_line_on(11)
  party = `{"sent":2,"waiting":2,"aboard":0,"arrived":0,"missed":0}`
  expect is_read_with(game, `"waiting":2,"aboard":0`, `"waiting":1,"aboard":1`)
  expect not is_read_with(game, `"waiting":2,"aboard":0`, `"waiting":2,"aboard":1`)
  expect not is_read_with(game, `"sent":2,"waiting":2`, `"sent":7,"waiting":7`)
  expect not is_read_with(game, party, "{party},{party}")
  expect not is_read_with(game, `"earlier":[]`, `"earlier":[` + party + "]")
  expect is_read_with(game, `"day":11`, `"day":12`)
  expect not is_read_with(game, `"day":11`, `"day":13`)

  two = `"parties":[` + "{party},{party}]"
  expect is_read_with(long_line_on(10), two, parties_aboard(5, 3))
  expect not is_read_with(long_line_on(10), two, parties_aboard(5, 4))
}

test "a save is refused if its signal is up where nobody waits" {
  var game = first_line_on(10)
  game.set_signal(0)
  expect not is_read_with(game, `"signal":0`, `"signal":1`)
  expect not is_read_with(game, `"signal":0`, `"signal":-1`)
  expect not is_read_with(game, `"waiting":2,"aboard":0`, `"waiting":0,"aboard":2`)
}

test "an older save keeps its families, and has no passengers until the next market opens" {
  var game = json.decode<Game>(day_11_before_markets)
  expect game.day == 11
  while game.day < 14 {
    expect families(game) == [2] and passengers(game) == [(0, 0, 0, 0)]
    game.run_day()
  }

  expect passengers(game) == [(2, 0, 0, 0)]
}

test "an older save loses its piece at the ford, unless it's past day 27" {
  (save, day) = each((day_27_before_floods, 27), (day_28_before_floods, 28))
  var game = json.decode<Game>(save)
  expect game.day == day and game.railway.track.has(at_the_ford)
  while not game.is_over() {
    game.run_day()
    expect game.railway.track.has(at_the_ford) == (day == 28)
    expect game.washed_out == if day == 28 { 0 } else { 1 }
  }
}

test "a save is refused if the flood took more pieces than there are" {
  game = long_line_on(28)
  expect is_read_with(game, `"washed_out":1`, `"washed_out":30`)
  expect not is_read_with(game, `"washed_out":1`, `"washed_out":31`)
  expect not is_read_with(game, `"washed_out":1`, `"washed_out":-1`)
}
