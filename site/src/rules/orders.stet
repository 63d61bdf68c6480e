// What the gang does when the player marks some places for track.
import ./game { Game }
import ./refusal { Refusal }
import ./track { Piece }

pub type Effect = laid | lifted | refused(Refusal)

pub data Outcome { piece: Piece, effect: Effect }

// If every place has a piece, they're lifted. Otherwise pieces are laid where there are none, so
// that a new line may start along an old one.
pub fn carry_out(edit game: Game, places: [Piece]) -> List<Outcome> {
  gaps = places.filter(piece => not game.railway.track.has(piece))
  var outcomes = List<Outcome>()
  if gaps.is_empty() {
    for piece in places {
      outcomes.push(Outcome { piece, effect: lift(edit game, piece) })
    }
  } else {
    for piece in gaps {
      outcomes.push(Outcome { piece, effect: lay(edit game, piece) })
    }
  }

  outcomes
}

// What `carry_out` would do.
pub fn preview(take game: Game, places: [Piece]) -> List<Outcome> { carry_out(edit game, places) }

pub fn first_refusal(outcomes: [Outcome]) -> Refusal? {
  for outcome in outcomes {
    if outcome.effect is :refused(refusal) { return refusal }
  }

  none
}

fn lay(edit game: Game, piece: Piece) -> Effect {
  game.lay(piece) catch refusal { return :refused(refusal) }
  :laid
}

fn lift(edit game: Game, piece: Piece) -> Effect {
  game.lift(piece) catch refusal { return :refused(refusal) }
  :lifted
}
