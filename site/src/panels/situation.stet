// Finds out what the player most needs to be told. advice.stet has the words for it. In each of the
// three types here, the first case that applies wins.
import ../map/geometry { peg_of }
import ../map/stroke { place_near }
import ../rules/game { Game }
import ../rules/gaps { can_start_closing_gap, is_all_track_joined, is_train_joined_to_yard }
import ../rules/orders
import ../rules/railway { pieces_a_day }

pub type Situation =
  | year_over
  | cannot_get_home(Obstacle)
  | one_click_from_first_load
  | ready_to_run(loads_out_of_reach: Int, tip: Tip?)

// What keeps the train from the mill. If there's no gap, it's an angle.
pub type Obstacle =
  | bad_angle
  | gap_to_close
  | gap_with_no_lays_left
  | gap_with_shed_empty
  | gap_on_blocked_ground

pub type Tip = gray_track_beyond_gap | gray_track_at_bad_angle | shed_running_low | idle_plots

pub fn situation_in(game: Game) -> Situation {
  if game.is_over() { return :year_over }
  if game.route_to(game.valley.yard()) is none { return :cannot_get_home(obstacle_in(game)) }

  out_of_reach = game.waiting.count(load => game.route_to(load.hex) is none)
  if game.day == 1 and out_of_reach == game.waiting.size and is_cane_one_click_away(game) {
    return :one_click_from_first_load
  }

  :ready_to_run(out_of_reach, tip_for(game))
}

fn obstacle_in(game: Game) -> Obstacle {
  if is_train_joined_to_yard(game) { return :bad_angle }
  if can_start_closing_gap(game) { return :gap_to_close }
  if game.railway.lays_left() == 0 { return :gap_with_no_lays_left }
  if game.railway.track.in_shed == 0 { return :gap_with_shed_empty }
  :gap_on_blocked_ground
}

fn tip_for(game: Game) -> Tip? {
  track = game.railway.track
  if game.usable_track().size < track.laid.size {
    return if is_all_track_joined(game) { :gray_track_at_bad_angle } else { :gray_track_beyond_gap }
  }

  if track.in_shed < pieces_a_day and game.railway.lifts_left() > 0 { return :shed_running_low }
  has_idle_plot =
    game.plots.any((hex, _) => track.covers(hex) and game.waiting.all(load => load.hex != hex))
  if has_idle_plot { :idle_plots } else { none }
}

// Tries a click on the load that's nearest the mill, to see if the train could then reach it.
fn is_cane_one_click_away(take game: Game) -> Bool {
  yard = game.valley.yard()
  peg = game.waiting.map(load => load.hex).min_by(hex => hex.distance_to(yard)) else return false
  place = place_near(peg_of(peg), game.railway.track, game.railway.train)
  _ = orders.carry_out(edit game, [place])
  game.route_to(peg) is not none
}
