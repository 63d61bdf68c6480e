// What the page says under the map.
import ../rules/calendar { is_market_open }
import ../rules/forecast { Forecast }
import ../rules/game { Game, Job }
import ../rules/railway { pieces_a_day }
import ../rules/village

pub fn commentary(job: Job) -> Text {
  match job {
    :fetching(load) => "Fetching {load.grower.title}'s cane from day {load.cut_on}."
    :loading(load) => "Loading {load.grower.title}'s cane from day {load.cut_on}."
    :answering(at) => "Answering the signal at {village.name(at)}."
    :going_home => "Steaming home to the mill."
    :unloading(sacks) => "The mill makes {sacks.with_noun("sack", "sacks")} of sugar."
    :resting => "The engine is resting."
  }
}

pub fn advice(game: Game, run: Forecast) -> Text {
  if game.is_over() { return "The year is over, and the engine has earned a rest." }
  if game.route_to(game.valley.yard()) is none {
    return "The train is cut off from the mill. Close the gap so that it can get home."
  }

  stranded = game.waiting.count(load => game.route_to(load.hex) is none)
  if game.day == 1 and stranded == game.waiting.size {
    return "Cane has been cut! Click the nearer glowing peg to extend the line, then run the engine."
  }

  var sentences: List<Text> = [promise(game, run)]
  if stranded > 0 {
    sentences.push("{stranded.with_noun("load is", "loads are")} out of reach.")
  }

  if tip(game) is some(sentence) { sentences.push(sentence) }
  sentences.join(" ")
}

fn tip(game: Game) -> Text? {
  track = game.railway.track
  if game.usable_track().size < track.laid.size {
    return "Gray track is beyond a gap or too sharp a turn."
  }

  if track.in_shed < pieces_a_day and game.railway.lifts_left() > 0 {
    return "The shed is running low, so click old track to lift it."
  }

  has_idle_plot =
    game.plots.any((hex, _) => track.covers(hex) and game.waiting.all(load => load.hex != hex))
  if has_idle_plot { "Cleared plots won't regrow until their track is lifted." } else { none }
}

// While a market is open, this says so if no passengers will get there.
pub fn promise(game: Game, run: Forecast) -> Text {
  sugar = "make {run.sacks.with_noun("sack", "sacks")}"
  people = "bring {run.passengers.with_noun("passenger", "passengers")} to market"
  if run.passengers > 0 {
    if run.sacks > 0 { return "Today's run will {sugar} and {people}." }
    return "Today's run will {people}, but make no sugar."
  }

  ending = if is_market_open(game.day) { ", and no passengers will arrive." } else { "." }
  if run.steps() == 0 { return "The engine has nothing to fetch{ending}" }
  if run.sacks > 0 {
    "Today's run will {sugar}{ending}"
  } else {
    "Today's run won't make any sugar yet{ending}"
  }
}
