import ../map/geometry { peg_of }
import ../map/stroke { place_near }
import ../rules/foreman
import ../rules/hex { Hex }
import ../rules/track { Piece }
import ../rules/valley { Valley }

test "in each valley, a click on the nearer glowing peg is enough to bring in a load" {
  var game = Game(Valley.all[each(0..3)])
  expect advice(game).contains("Click the nearer glowing peg")
  nearer = game.waiting.map(load => load.hex).sorted_by(hex => hex.column)[0]
  game.lay(place_near(peg_of(nearer), game.railway.track, game.railway.train))
  expect advice(game) == "Today's run will make 10 sacks. 1 load is out of reach."
}

test "the advice points out track that's in the cane's way, or that the train can't get to" {
  var game = Game(:sweetwater)
  game.lay(Piece(Hex(8, 4), Hex(10, 4)))
  game.run_day()
  expect advice(game)
    .ends_with("3 loads are out of reach. Cleared plots won't regrow until their track is lifted.")
  game.lift(Piece(Hex(6, 4), Hex(8, 4)))
  expect advice(game).ends_with("Gray track is beyond a gap or too sharp a turn.")
}

test "the forecast counts only today's sugar" {
  var game = Game(:sweetwater)
  game.lay(Piece(Hex(8, 4), Hex(10, 4)))
  game.run_day()
  game.lay(Piece(Hex(10, 4), Hex(11, 3)))
  expect advice(game).starts_with("Today's run will make 9 sacks.")
}

test "the advice says when the train can't get home" {
  var game = Game(:sweetwater)
  game.lay(Piece(Hex(8, 4), Hex(10, 4)))
  _ = game.work()
  game.lift(Piece(Hex(2, 4), Hex(4, 4)))
  expect advice(game).starts_with("The train is cut off from the mill.")
}

test "the advice warns when the shed has less than a day's work in it" {
  var game = Game(:dragons_back)
  foreman.play_days(edit game, 6)
  expect game.railway.track.in_shed == 4
  expect advice(game).ends_with("The shed is running low, so click old track to lift it.")
}
