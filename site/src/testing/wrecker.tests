// A heartless player, for tests that need villages to empty, fill again and fall into ruin. Each
// day it lifts some of their pieces, puts a few back, and scatters the rest of the track.
import random
import ../rules/game { Game }
import ../rules/orders { carry_out }
import ../rules/track { Piece }

pub fn move_track(edit game: Game, edit rng: random.Rng) {
  for village in copy game.villages {
    is_laid = game.railway.track.has(village.platform)
    if is_laid == (village.families > 0) and not village.is_ruin and rng.chance(0.5) {
      _ = carry_out(edit game, [village.platform])
    }
  }

  for _ in 0..8 {
    pegs = if rng.chance(0.7) {
      game.railway.track.laid.keys().flat_map(piece => [piece.west, piece.east])
    } else {
      game.valley.hexes_where(ground => ground.can_bear_track())
    }

    peg = rng.sample(pegs, 1)[0]
    piece = Piece(peg, rng.sample(peg.neighbors(), 1)[0])
    if not game.railway.track.has(piece) { _ = carry_out(edit game, [piece]) }
  }
}
