// What today's run will do, which is found by running it on a copy of the game.
import ./game { Game }
import ./track { Piece }
import ./train { Train }

// `positions` has where the train is now, and then where it will be after each step.
// `washed_out` has the pieces that a flood will take once it has stopped.
pub data Forecast { sacks: Int, passengers: Int, positions: List<Train>, washed_out: List<Piece> }
  where positions.size > 0

pub fn Forecast.new(game: Game) -> Forecast {
  // The pieces to be marked are just those that the day will take.
  claim every piece: Piece {
    result.washed_out.has(piece)
      == (game.railway.track.has(piece) and not after_running(game).railway.track.has(piece))
  }

  var tomorrow = copy game
  steps = tomorrow.run_day()
  Forecast {
    sacks: tomorrow.sacks() - game.sacks(),
    passengers: tomorrow.market.arrived() - game.market.arrived(),
    positions: [game.railway.train] + steps.map(step => step.after.railway.train),
    washed_out: game.railway.track.laid.keys()
      .filter(piece => not tomorrow.railway.track.has(piece)),
  }
}

pub fn Forecast.steps(self) -> Int { @positions.size - 1 }

pub fn Forecast.stop(self) -> Train { @positions[@positions.size - 1] }

fn after_running(take game: Game) -> Game {
  game.run_day()
  game
}
