import random
import ../map/geometry { Point, peg_of }
import ../map/stroke { place_near }
import ../rules/hex { Hex }
import ../rules/orders
import ../rules/track { Piece }
import ../rules/valley { Valley }
import ../testing/foreman
import ../testing/fumbler
import ../testing/games { first_line_on, lay_through, long_line_on, patience, run_until }

fn advice_for(game: Game) -> Text { advice(game, Forecast(game)) }

test "in each valley, a click on the nearer glowing peg is enough to bring in a load" {
  var game = Game(Valley.all[each(0..3)])
  expect advice_for(game).contains("Click the nearer glowing peg")
  nearer = game.waiting.map(load => load.hex).sorted_by(hex => hex.column)[0]
  game.lay(place_near(peg_of(nearer), game.railway.track, game.railway.train))
  expect advice_for(game) == "Today's run will make 10 sacks. 1 load is out of reach."
}

test "the advice points out track that's in the cane's way, or that the train can't get to" {
  var game = Game(:sweetwater)
  game.lay(Piece(Hex(8, 4), Hex(10, 4)))
  game.run_day()
  expect advice_for(game)
    .ends_with("3 loads are out of reach. Cleared plots won't regrow until their track is lifted.")
  game.lift(Piece(Hex(6, 4), Hex(8, 4)))
  expect advice_for(game)
    .ends_with("Gray track is beyond a gap, too sharp a turn, or a switch with no room to reverse.")
}

test "the forecast counts only today's sugar" {
  var game = Game(:sweetwater)
  game.lay(Piece(Hex(8, 4), Hex(10, 4)))
  game.run_day()
  game.lay(Piece(Hex(10, 4), Hex(11, 3)))
  expect advice_for(game).starts_with("Today's run will make 9 sacks.")
}

test "the advice says when the train can't get home" {
  var game = Game(:sweetwater)
  game.lay(Piece(Hex(8, 4), Hex(10, 4)))
  _ = game.work()
  game.lift(Piece(Hex(2, 4), Hex(4, 4)))
  expect advice_for(game).starts_with("The train is cut off from the mill.")
}

test "the advice warns when the shed has less than a day's work in it" {
  var game = Game(:dragons_back)
  foreman.play_days(edit game, 6)
  expect game.railway.track.in_shed == 4
  expect advice_for(game).ends_with("The shed is running low, so click old track to lift it.")
}

test "the advice to lift old track is given for the day's last lift, and not after it" {
  (day, lifts_left) = each((11, 1), (9, 0))
  var game = Game(:dragons_back)
  foreman.play_days(edit game, day - 1)
  foreman.move_track(edit game)
  expect game.railway.track.in_shed < 5 and game.usable_track().size == game.railway.track.laid.size
  expect game.railway.lifts_left() == lifts_left
  expect advice_for(game).contains("click old track to lift it") == (lifts_left > 0)
}

test "the forecast counts passengers who arrive with no step, and not those who are left aboard" {
  var parked = first_line_on(9)
  parked.lift(Piece(Hex(6, 4), Hex(8, 4)))
  run_until(edit parked, 14)
  expect advice_for(parked)
    .starts_with("Today's run will bring 2 passengers to market, but make no")

  var late = long_line_on(12)
  lay_through(edit late, [Hex(8, 4), Hex(9, 3), Hex(8, 2), Hex(9, 1)])
  late.set_signal(patience)
  expect advice_for(late)
    .starts_with("Today's run won't make any sugar yet, and no passengers will arrive.")
}

// Day 7, with the train up a branch from which it gets home only by reversing at (8, 4).
fn up_the_branch() -> Game {
  var game = Game(:sweetwater)
  lay_through(edit game, [Hex(8, 4), Hex(9, 5), Hex(11, 5)])
  lay_through(edit game, [Hex(8, 4), Hex(7, 3), Hex(6, 2), Hex(4, 2)])
  run_until(edit game, 6)
  lay_through(edit game, [Hex(4, 2), Hex(3, 1), Hex(4, 0), Hex(6, 0)])
  game.run_day()
  game
}

test "a train that has no room to reverse is told so, and not to close a gap" {
  var game = up_the_branch()
  game.lift(Piece(Hex(9, 5), Hex(11, 5)))
  expect advice_for(game)
    == "The train can't get home. It needs room to reverse, with two pieces beyond a switch, or a gentler turn."

  game.lay(Piece(Hex(9, 5), Hex(11, 5)))
  expect advice_for(game).starts_with("Today's run will make 26 sacks.")
  game.lift(Piece(Hex(4, 4), Hex(6, 4)))
  expect advice_for(game)
    == "The train is cut off from the mill. Close the gap so that it can get home."
}

test "the hint about gray track names a lack of room to reverse, until there's room" {
  var game = Game(:sweetwater)
  lay_through(edit game, [Hex(9, 5), Hex(8, 4), Hex(7, 3), Hex(6, 2)])
  game.run_day()
  expect advice_for(game)
    .ends_with("Gray track is beyond too sharp a turn, or a switch with no room to reverse.")
  game.lay(Piece(Hex(9, 5), Hex(11, 5)))
  expect not advice_for(game).contains("Gray track")
}

// The pegs that these pieces join to the train, found in the slowest and plainest way.
fn pegs_with_train(game: Game, pieces: [Piece]) -> Set<Hex> {
  var pegs = Set.of([game.railway.train.middle])
  for _ in pieces {
    for piece in pieces {
      if pegs.has(piece.west) or pegs.has(piece.east) {
        pegs.add(piece.west)
        pegs.add(piece.east)
      }
    }
  }

  pegs
}

fn awkward_games() -> List<Game> {
  var rng = random.new(1)
  var games = List<Game>()
  for valley in Valley.all { games.append(fumbler.games_from(Game(valley), 24, edit rng)) }
  for _ in 0..30 {
    games.append(fumbler.games_from(up_the_branch(), 1, edit rng))
  }

  games
}

test "however the track lies, the advice speaks of a gap just where there is one" {
  set_time_limit(120s)
  var kinds = Set<(Bool, Bool)>()
  for game in awkward_games() {
    pieces = game.railway.track.laid.keys()
    joined = pegs_with_train(game, pieces)
    is_stuck = game.route_to(game.valley.yard()) is none
    has_gap = if is_stuck {
      not joined.has(game.valley.yard())
    } else {
      pieces.any(piece => not joined.has(piece.west))
    }

    said = advice_for(game)
    if not is_stuck and not said.contains("Gray track") {
      expect not said.contains("gap")
      continue
    }

    expect said.contains("gap") == has_gap
    expect said.contains("room to reverse") == not (is_stuck and has_gap)
    kinds.add((is_stuck, has_gap))
  }

  expect kinds.size == 4
}

test "day 1's advice to click the glowing peg goes with the last lay, and comes back with it" {
  var game = long_line_on(1)
  expect advice_for(game) == "The engine has nothing to fetch. 2 loads are out of reach."
  game.lift(Piece(Hex(15, 5), Hex(16, 6)))
  expect advice_for(game).contains("Click the nearer glowing peg")
}

fn is_allowed(game: Game, place: Piece) -> Bool {
  orders.first_refusal(orders.preview(game, [place])) is none
}

test "wherever the glowing peg is clicked on day 1's advice, the line is extended to it" {
  set_time_limit(120s)
  var rng = random.new(5)
  valley = Valley.all[each(0..3)]
  nearer = Game(valley).waiting.map(load => load.hex).sorted_by(hex => hex.column)[0]
  var advised = 0
  for _ in 0..25 {
    for game in fumbler.games_from(Game(valley), 1, edit rng) {
      if not advice_for(game).contains("glowing peg") { continue }
      advised += 1
      point = peg_of(nearer) + Point(rng.float() - 0.5, rng.float() - 0.5) * 24.0
      var next = copy game
      expect next.lay(place_near(point, game.railway.track, game.railway.train)) succeeds
      expect next.route_to(nearer) is not none
    }
  }

  expect advised > 20
}

test "the advice is to close a gap just when the gang may lay a way across it" {
  set_time_limit(120s)
  var answers = Set<Bool>()
  for game in awkward_games() {
    (track, yard) = (game.railway.track, game.valley.yard())
    if pegs_with_train(game, track.laid.keys()).has(yard) { continue }
    pegs = game.valley.hexes_where(_ => true)
    places = pegs.flat_map(peg => peg.neighbors().map(next => Piece(peg, next)))
    passable = Set.of(places).keys().filter(place => track.has(place) or is_allowed(game, place))
    can_close = pegs_with_train(game, passable).has(yard)
    expect advice_for(game).contains("Close the gap") == can_close
    answers.add(can_close)
  }

  expect answers.size == 2
}

test "when the advice is to lift a piece, any that's not under the train may be lifted" {
  set_time_limit(120s)
  advised = awkward_games().filter(game => {
    said = advice_for(game)
    said.contains("to lift it") or said.contains("Lift a piece")
  })

  for words in ["to lift it", "Lift a piece"] {
    expect advised.any(game => advice_for(game).contains(words))
  }

  for game in advised {
    for piece, _ in game.railway.track.laid {
      expect is_allowed(game, piece) or game.railway.train.stands_on(piece)
    }
  }
}

test "a gap that can't be closed today is named, and a piece that's free to put back is advised" {
  var game = up_the_branch()
  game.lift(Piece(Hex(4, 4), Hex(6, 4)))
  game.run_day()
  lay_through(edit game, [Hex(1, 5), Hex(3, 5), Hex(5, 5), Hex(7, 5), Hex(6, 6), Hex(5, 7)])
  expect advice_for(game)
    == "The train is cut off from the mill by a gap. The gang has laid all that it can today."

  game = up_the_branch()
  game.lift(Piece(Hex(4, 4), Hex(6, 4)))
  lay_through(edit game, [Hex(1, 5), Hex(3, 5), Hex(5, 5), Hex(7, 5), Hex(6, 6), Hex(5, 7)])
  expect game.railway.lays_left() == 0 and advice_for(game).contains("Close the gap")
}
