// The words under the map. situation.stet finds out which advice is due.
import ../rules/calendar { is_market_open }
import ../rules/forecast { Forecast }
import ../rules/game { Game, Job }
import ../rules/refusal { Refusal }
import ../rules/village { village_name }
import ./situation { Obstacle, Tip, situation_in }

pub fn commentary(job: Job) -> Text {
  match job {
    :fetching(load) => "Fetching {load.grower.title}'s cane from day {load.cut_on}."
    :loading(load) => "Loading {load.grower.title}'s cane from day {load.cut_on}."
    :answering(at) => "Answering the signal at {village_name(at)}."
    :going_home => "Steaming home to the mill."
    :unloading(sacks) => "The mill makes {sacks.with_noun("sack", "sacks")} of sugar."
    :resting => "The engine is resting."
  }
}

pub fn advice(game: Game, run: Forecast) -> Text {
  match situation_in(game) {
    :year_over => "The year is over, and the engine has earned a rest."
    :cannot_get_home(obstacle) => describe_obstacle(obstacle)
    :one_click_from_first_load =>
      "Cane has been cut! Click the nearer glowing peg to extend the line, then run the engine."
    :ready_to_run(out_of_reach, tip) => {
      var sentences: List<Text> = [describe_forecast(game, run)]
      if out_of_reach > 0 {
        sentences.push("{out_of_reach.with_noun("load is", "loads are")} out of reach.")
      }

      if tip is some(due) { sentences.push(describe_tip(due)) }
      sentences.join(" ")
    }
  }
}

const cut_off_by_gap = "The train is cut off from the mill by a gap."

table describe_obstacle(obstacle: Obstacle) -> Text {
  :bad_angle             => "The train can't get home. It needs room to reverse, with two pieces beyond a switch, or a gentler turn."
  :gap_to_close          => "The train is cut off from the mill. Close the gap so that it can get home."
  :gap_with_no_lays_left => "{cut_off_by_gap} {Refusal.no_lays_left.message}"
  :gap_with_shed_empty   => "{cut_off_by_gap} {Refusal.shed_empty.message}"
  :gap_on_blocked_ground => cut_off_by_gap
}

table describe_tip(tip: Tip) -> Str {
  :gray_track_at_bad_angle => "Gray track is beyond too sharp a turn, or a switch with no room to reverse."
  :gray_track_beyond_gap   => "Gray track is beyond a gap, too sharp a turn, or a switch with no room to reverse."
  :shed_running_low        => "The shed is running low, so click old track to lift it."
  :idle_plots              => "Cleared plots won't regrow until their track is lifted."
}

// While a market is open, this says so if no passengers will get there.
pub fn describe_forecast(game: Game, run: Forecast) -> Text {
  sugar = "make {run.sacks.with_noun("sack", "sacks")}"
  people = "bring {run.passengers.with_noun("passenger", "passengers")} to market"
  if run.passengers > 0 {
    if run.sacks > 0 { return "Today's run will {sugar} and {people}." }
    return "Today's run will {people}, but make no sugar."
  }

  ending = if is_market_open(game.day) { ", and no passengers will arrive." } else { "." }
  if run.steps() == 0 { return "The engine has nothing to fetch{ending}" }
  if run.sacks > 0 {
    "Today's run will {sugar}{ending}"
  } else {
    "Today's run won't make any sugar yet{ending}"
  }
}
