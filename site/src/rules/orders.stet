// What the gang does when the player marks some places for track.
import ./game { Game }
import ./refusal { Refusal }
import ./track { Piece }

pub type Effect = laid | lifted | refused(Refusal)

pub data Outcome { piece: Piece, effect: Effect }

// If every place has a piece, they're lifted. Otherwise pieces are laid where there are none, so
// that a new line may start along an old one.
pub fn carry_out(edit game: Game, places: [Piece]) -> List<Outcome> {
  spec is_lifting = every piece in places { (old game).railway.track.has(piece) }
  claim never panics
  claim terminates
  claim game.has_only_moved_track(old game)
  claim are_true_to(result, old game, game)

  // The order is only about the marked places, and it either lays or lifts.
  claim result.map(outcome => outcome.piece)
    == places.filter(piece => is_lifting or not (old game).railway.track.has(piece))
  claim every outcome in result {
    outcome.effect != if is_lifting { :laid } else { :lifted }
  }

  // The gang leaves nothing undone that it could have done.
  claim every piece in places {
    if is_lifting { not game.can_lift(piece) } else { not game.can_lay(piece) }
  }

  claim every piece: Piece {
    if (old game).railway.train.stands_on(piece) { game.railway.track.has(piece) }
  }

  gaps = places.filter(piece => not game.railway.track.has(piece))
  var outcomes = List<Outcome>()
  if gaps.is_empty() {
    for at, piece in places {
      // Each place gets one outcome. Without this, the proof takes a long search.
      invariant outcomes.map(outcome => outcome.piece) == places[..at]
      invariant every i in 0..at { not game.can_lift(places[i]) }

      outcomes.push(Outcome { piece, effect: lift(edit game, piece) })
    }
  } else {
    for at, piece in gaps {
      invariant outcomes.map(outcome => outcome.piece) == gaps[..at]
      invariant every i in 0..at { not game.can_lay(gaps[i]) }

      outcomes.push(Outcome { piece, effect: lay(edit game, piece) })
    }
  }

  outcomes
}

// Whether the outcomes report each piece that was laid or lifted, and no other.
pub spec fn are_true_to(outcomes: [Outcome], before: Game, after: Game) -> Bool {
  every piece: Piece {
    (was_there, is_there) = (before.railway.track.has(piece), after.railway.track.has(piece))
    outcomes.has(Outcome { piece, effect: :laid }) == (is_there and not was_there)
      and outcomes.has(Outcome { piece, effect: :lifted }) == (was_there and not is_there)
  }
}

// What `carry_out` would do.
pub fn preview(take game: Game, places: [Piece]) -> List<Outcome> { carry_out(edit game, places) }

pub fn first_refusal(outcomes: [Outcome]) -> Refusal? {
  for outcome in outcomes {
    if outcome.effect is :refused(refusal) { return refusal }
  }

  none
}

fn lay(edit game: Game, piece: Piece) -> Effect {
  game.lay(piece) catch refusal { return :refused(refusal) }
  :laid
}

fn lift(edit game: Game, piece: Piece) -> Effect {
  game.lift(piece) catch refusal { return :refused(refusal) }
  :lifted
}
