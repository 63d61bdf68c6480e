// The whole valley, drawn from the back to the front.
import ../playback
import ../rules/calendar { days_in_year }
import ../rules/game { Game }
import ../rules/valley { Grower }
import ../rules/village
import ./crops { Beacon, CanePlot, Countdown, Fences, Signpost, Stack }
import ./geometry { peg_of }
import ./joints { Stretch }
import ./rails { Pegs, Rails }
import ./rolling_stock { RollingStock }
import ./scenery { Landmarks, Lowland }
import ./settlements { Nameboard, Ruin, Settlement, Tent }

pub view Picture(game: Game) {
  live valley = game.valley

  <Farmland game={game}/>
  <Pegs game={game}/>
  <Rails track={game.railway.track} usable={game.usable_track()}/>
  <Landmarks valley={@valley}/>
  for i, place in game.villages key i {
    if place.is_ruin { <Ruin game={game} name={village.name(i)} village={place}/> }
  }
  for piece in game.campsites() key piece { <Tent piece={piece}/> }
  for i, place in game.villages key i {
    if not place.is_ruin { <Settlement valley={@valley} village={place}/> }
  }
  for grower in Grower.all {
    southwest = @valley.field_of(grower).sorted_by(hex => -hex.row)[0]
    <Signpost hex={southwest} name={grower.title}/>
  }
  for i, place in game.villages key i {
    if not place.is_ruin { <Nameboard game={game} name={village.name(i)} village={place}/> }
  }
  for hex, plot in game.plots {
    if plot.stage() == :ripe and game.day + plot.days_to_cut <= days_in_year {
      <Countdown hex={hex} days={plot.days_to_cut}/>
    }
  }
  for load in game.waiting key load {
    can_be_built_to = game.is_clear(load.hex) and not game.is_over()
    if can_be_built_to and game.route_to(load.hex) is none { <Beacon hex={load.hex}/> }
    <Stack hex={load.hex} sweetness={load.sweetness(game.day)}/>
  }
  <MovingTrain game={game}/>
  if playback.step?.job is some(:unloading(sacks)) {
    <g transform={peg_of(@valley.yard()).translation()}>
      <text class="takings" y="-44">"+{sacks}"</text>
    </g>
  }
}

pub view Farmland(game: Game) {
  live valley = game.valley

  <Lowland valley={@valley}/>
  for hex in @valley.fields() key hex {
    <CanePlot hex={hex} plot={game.plots[hex]}/>
  }
  <Fences valley={@valley}/>
}

// This is a view of its own, so that nothing else is redrawn on each frame.
view MovingTrain(game: Game) {
  live next = playback.step?.after.railway.train else game.railway.train
  live stretch = Stretch(game.railway.track, game.railway.train, @next, playback.progress)

  <RollingStock stretch={@stretch} loads={game.aboard.size} is_working={playback.is_playing}/>
}
