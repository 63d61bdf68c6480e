// The whole valley, drawn from the back to the front.
import ../rules/game { Game }
import ./crops { CanePlot, Countdown, Stack }
import ./scenery { Landmarks, Lowland }

pub view Picture(game: Game) {
  <Lowland valley={game.valley}/>
  for hex in game.valley.hexes_where(ground => ground is :field(_)) key hex {
    <CanePlot hex={hex} plot={game.plots[hex]}/>
  }
  <Landmarks valley={game.valley}/>
  for hex, plot in game.plots {
    if plot.stage() == :ripe { <Countdown hex={hex} days={plot.days_to_cut}/> }
  }
  for load in game.waiting key load {
    <Stack hex={load.hex} sweetness={load.sweetness(game.day)}/>
  }
}
