// A clumsy player, for tests that need awkward track. It follows the foreman's plan on some days,
// and clicks about at random on all of them.
import random
import ../rules/game { Game }
import ../rules/orders { carry_out }
import ../rules/track { Piece }
import ./foreman

// The game as it stands after each click.
pub fn games_from(take game: Game, days: Int, edit rng: random.Rng) -> List<Game> {
  var games = List<Game>()
  for _ in 0..days {
    if rng.chance(0.6) { foreman.move_track(edit game) }
    for _ in 0..rng.between(1, 14) {
      click_beside_line(edit game, edit rng)
      games.push(game)
    }

    game.run_day()
  }

  games
}

// Lays or lifts a piece at one of the track's pegs, unless that's refused.
pub fn click_beside_line(edit game: Game, edit rng: random.Rng) {
  piece = rng.sample(game.railway.track.laid.keys(), 1)[0]
  peg = if rng.chance(0.5) { piece.west } else { piece.east }
  _ = carry_out(edit game, [Piece(peg, rng.sample(peg.neighbors(), 1)[0])])
}
