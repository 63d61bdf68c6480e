import test_tabs
import ../rules/hex { Hex }
import ../rules/track { Piece }
import ../testing/tabs { click_between, open_game, status }

with test_tabs

// Lays pieces on grass, in the valley's top six rows.
fn lay_some(edit game: Game, count: Int, except: [Piece] = []) {
  grass = game.valley.hexes_where(ground => ground == :grass).filter(hex => hex.row < 6)
  var left = count
  for peg in grass {
    for next in peg.neighbors().filter(other => grass.has(other)) {
      piece = Piece(peg, next)
      if left == 0 or game.railway.track.has(piece) or except.has(piece) { continue }
      game.lay(piece)
      left -= 1
    }
  }

  expect left == 0
}

// Day 6, once its five lays have emptied the shed.
fn all_laid_out() -> Game {
  var game = Game(:sweetwater)
  lay_some(edit game, 2)
  for _ in 2..=6 {
    game.run_day()
    lay_some(edit game, 5)
  }

  game
}

fn answer_to_click(game: Game, place: Piece) -> Text {
  expect game.railway.track.in_shed == 0
  tab = open_game(game)
  click_between(tab, place.west, place.east)
  status(tab)
}

test "with the shed empty, the player is told to lift a piece only if that will help" {
  set_time_limit(120s)
  place = Piece(Hex(12, 6), Hex(14, 6))
  var game = all_laid_out()
  expect answer_to_click(game, place).starts_with("The gang has laid all that it can today.")

  game.run_day()
  expect answer_to_click(game, place)
    .starts_with("The shed is empty. Lift a piece from somewhere else first.")

  lifted = game.railway.track.laid.keys()[3..8].list()
  for piece in lifted { game.lift(piece) }
  lay_some(edit game, 5, except: lifted)
  expect answer_to_click(game, place).starts_with("The gang has laid all that it can today.")

  // Putting one back would cost no lay, but there's no lift left to get a piece with.
  expect answer_to_click(game, lifted[0]).starts_with("The gang has laid all that it can today.")
}
