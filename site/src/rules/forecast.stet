// What today's run will do, which is found by running it on a copy of the game.
import ./game { Game }
import ./track { Piece }
import ./train { Train }

// `places` has each place where the train will stand, from where it is now to where it will stop.
// `washed_out` has the pieces that a flood will take once it has stopped.
pub data Forecast { sacks: Int, passengers: Int, places: List<Train>, washed_out: List<Piece> }
  where places.size > 0

pub fn Forecast.new(game: Game) -> Forecast {
  // The pieces to be marked are just those that the day will take.
  claim every piece: Piece {
    result.washed_out.has(piece)
      == (game.railway.track.has(piece) and not after_running(game).railway.track.has(piece))
  }

  var tomorrow = copy game
  steps = tomorrow.run_day()
  Forecast {
    sacks: tomorrow.sacks() - game.sacks(),
    passengers: tomorrow.market.arrived() - game.market.arrived(),
    places: [game.railway.train] + steps.map(step => step.after.railway.train),
    washed_out: game.railway.track.laid.keys()
      .filter(piece => not tomorrow.railway.track.has(piece)),
  }
}

pub fn Forecast.steps(self) -> Int { @places.size - 1 }

pub fn Forecast.stop(self) -> Train { @places[@places.size - 1] }

fn after_running(take game: Game) -> Game {
  game.run_day()
  game
}
