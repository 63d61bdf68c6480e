// The whole valley, drawn from the back to the front.
import ../rules/game { Game }
import ./crops { CanePlot, Countdown, Stack }
import ./joints { Stretch }
import ./rails { Pegs, Rails }
import ./rolling_stock { RollingStock }
import ./scenery { Landmarks, Lowland }

pub view Picture(game: Game) {
  <Lowland valley={game.valley}/>
  for hex in game.valley.hexes_where(ground => ground is :field(_)) key hex {
    <CanePlot hex={hex} plot={game.plots[hex]}/>
  }
  <Pegs game={game}/>
  <Rails game={game}/>
  <Landmarks valley={game.valley}/>
  <RollingStock
    stretch={Stretch(game.railway.track, game.railway.train, game.railway.train, 0.0)}
    loads={game.aboard.size}
    is_working={false}
  />
  for hex, plot in game.plots {
    if plot.stage() == :ripe { <Countdown hex={hex} days={plot.days_to_cut}/> }
  }
  for load in game.waiting key load {
    <Stack hex={load.hex} sweetness={load.sweetness(game.day)}/>
  }
}
