// The whole valley, drawn from the back to the front.
import ../playback
import ../rules/calendar { days_in_year, river_rise }
import ../rules/forecast { Forecast }
import ../rules/game { Game }
import ./course { Course, StopSign }
import ./crops { Beacon, CanePlot, Countdown, Fences, Signpost, Stack }
import ./geometry { peg_of }
import ./high_water { HighWater, WashoutMark }
import ./joints { Stretch }
import ./layout { Layout, villages_on_map }
import ./rails { Pegs, Rails }
import ./rolling_stock { RollingStock }
import ./scenery { Landmarks, Lowland }
import ./settlements { Nameboard, Rubble, Settlement, Signal, Tent, Travelers }

// `morning` is the game as it stood before the engine set out, and `run` is its forecast.
pub view Picture(game: Game, morning: Game, run: Forecast) {
  // None of these changes as the engine works, so the layout is kept through all of its steps.
  live valley = game.valley
  live track = game.railway.track
  live villages = villages_on_map(game)
  live campsites = morning.campsites()
  live plan = Layout(@valley, @track, @villages, @campsites)

  // The run's course is put away while it's shown, but the flood's marks stay.
  live is_run_ahead = not playback.is_playing and not game.is_over()

  <Farmland game={game}/>
  if river_rise(game.day) > 0 {
    <HighWater valley={@valley} rise={river_rise(game.day)}/>
  }
  if @is_run_ahead { <Course track={@track} forecast={run}/> }
  <Pegs game={game}/>
  <Rails track={game.railway.track} usable={game.usable_track()}/>
  for piece in run.washed_out key piece { <WashoutMark piece={piece}/> }
  <Landmarks valley={@valley}/>
  for lot in @plan.ruins key lot.village.name {
    for i, site in lot.cottages key i { <Rubble at={site}/> }
  }
  for lot in @plan.ruins key lot.village.name { <Nameboard lot={lot}/> }
  for _, site in @plan.tents { <Tent at={site}/> }
  for lot in @plan.villages key lot.village.name { <Settlement lot={lot}/> }
  for grower, site in @plan.signposts { <Signpost at={site} name={grower.title}/> }
  for lot in @plan.villages key lot.village.name { <Nameboard lot={lot}/> }
  for hex, plot in game.plots {
    if plot.stage() == :ripe and game.day + plot.days_to_cut <= days_in_year {
      <Countdown hex={hex} days={plot.days_to_cut}/>
    }
  }
  for load in game.waiting key load {
    can_be_built_to = game.is_clear(load.hex) and not game.is_over()
    if can_be_built_to and game.route_to(load.hex) is none { <Beacon hex={load.hex}/> }
    <Stack hex={load.hex} sweetness={load.sweetness(game.day)}/>
  }
  for lot in @plan.villages key lot.village.name {
    <Travelers station={lot.station} waiting={game.market.party_from(lot.village.index).waiting}/>
  }
  <MovingTrain game={game}/>
  if @is_run_ahead { <StopSign track={@track} train={run.stop()}/> }
  for lot in @plan.villages key lot.village.name {
    if game.market.signal == lot.village.index { <Signal station={lot.station}/> }
  }
  if playback.step?.job is some(:unloading(sacks)) {
    <g transform={peg_of(@valley.yard()).translation()}>
      <text class="takings" y="-44">"+{sacks}"</text>
    </g>
  }
}

pub view Farmland(game: Game) {
  live valley = game.valley

  <Lowland valley={@valley}/>
  for hex in @valley.fields() key hex {
    <CanePlot hex={hex} plot={game.plots[hex]}/>
  }
  <Fences valley={@valley}/>
}

// This is a view of its own, so that nothing else is redrawn on each frame.
view MovingTrain(game: Game) {
  live next = playback.step?.after.railway.train else game.railway.train
  live stretch = Stretch(game.railway.track, game.railway.train, @next, playback.progress)

  <RollingStock
    stretch={@stretch}
    loads={game.aboard.size}
    riders={game.market.seats_taken()}
    is_working={playback.is_playing}
  />
}
