// What the page says under the map.
import ../map/geometry { peg_of }
import ../map/stroke { place_near }
import ../rules/calendar { is_market_open }
import ../rules/forecast { Forecast }
import ../rules/game { Game, Job }
import ../rules/hex { Hex }
import ../rules/orders
import ../rules/railway { pieces_a_day }
import ../rules/refusal { Refusal }
import ../rules/track { Piece }
import ../rules/village

pub fn commentary(job: Job) -> Text {
  match job {
    :fetching(load) => "Fetching {load.grower.title}'s cane from day {load.cut_on}."
    :loading(load) => "Loading {load.grower.title}'s cane from day {load.cut_on}."
    :answering(at) => "Answering the signal at {village.name(at)}."
    :going_home => "Steaming home to the mill."
    :unloading(sacks) => "The mill makes {sacks.with_noun("sack", "sacks")} of sugar."
    :resting => "The engine is resting."
  }
}

pub fn advice(game: Game, run: Forecast) -> Text {
  if game.is_over() { return "The year is over, and the engine has earned a rest." }
  if game.route_to(game.valley.yard()) is none { return why_stuck(game) }

  stranded = game.waiting.count(load => game.route_to(load.hex) is none)
  if game.day == 1 and stranded == game.waiting.size and is_cane_one_click_away(game) {
    return "Cane has been cut! Click the nearer glowing peg to extend the line, then run the engine."
  }

  var sentences: List<Text> = [promise(game, run)]
  if stranded > 0 {
    sentences.push("{stranded.with_noun("load is", "loads are")} out of reach.")
  }

  if tip(game) is some(sentence) { sentences.push(sentence) }
  sentences.join(" ")
}

// Whether a click on the load that's nearest the mill would bring it within the train's reach.
fn is_cane_one_click_away(take game: Game) -> Bool {
  yard = game.valley.yard()
  peg = game.waiting.map(load => load.hex).min_by(hex => hex.distance_to(yard)) else return false
  place = place_near(peg_of(peg), game.railway.track, game.railway.train)
  _ = orders.carry_out(edit game, [place])
  game.route_to(peg) is not none
}

// The pegs that can be reached from the train by way of these places, at any angle.
fn pegs_from_train(game: Game, can_cross: fn(Piece) -> Bool) -> Set<Hex> {
  var found = Set.of([game.railway.train.middle])
  var unexplored: List<Hex> = [game.railway.train.middle]
  while unexplored.pop() is some(peg) {
    for next in peg.neighbors() {
      if found.has(next) or not can_cross(Piece(peg, next)) { continue }
      found.add(next)
      unexplored.push(next)
    }
  }

  found
}

fn joined_pegs(game: Game) -> Set<Hex> {
  pegs_from_train(game, place => game.railway.track.has(place))
}

fn why_stuck(game: Game) -> Text {
  (railway, yard) = (game.railway, game.valley.yard())
  if joined_pegs(game).has(yard) {
    return "The train can't get home. It needs room to reverse, with two pieces beyond a switch, or a gentler turn."
  }

  if pegs_from_train(game, place => railway.track.has(place) or game.can_lay(place)).has(yard) {
    return "The train is cut off from the mill. Close the gap so that it can get home."
  }

  cause = "The train is cut off from the mill by a gap."
  if railway.lays_left() == 0 { return "{cause} {Refusal.no_lays_left.message}" }
  if railway.track.in_shed == 0 { "{cause} {Refusal.shed_empty.message}" } else { cause }
}

fn tip(game: Game) -> Text? {
  track = game.railway.track
  if game.usable_track().size < track.laid.size {
    joined = joined_pegs(game)
    gap = if track.laid.all((piece, _) => joined.has(piece.west)) { "" } else { "a gap, " }
    return "Gray track is beyond {gap}too sharp a turn, or a switch with no room to reverse."
  }

  if track.in_shed < pieces_a_day and game.railway.lifts_left() > 0 {
    return "The shed is running low, so click old track to lift it."
  }

  has_idle_plot =
    game.plots.any((hex, _) => track.covers(hex) and game.waiting.all(load => load.hex != hex))
  if has_idle_plot { "Cleared plots won't regrow until their track is lifted." } else { none }
}

// While a market is open, this says so if no passengers will get there.
pub fn promise(game: Game, run: Forecast) -> Text {
  sugar = "make {run.sacks.with_noun("sack", "sacks")}"
  people = "bring {run.passengers.with_noun("passenger", "passengers")} to market"
  if run.passengers > 0 {
    if run.sacks > 0 { return "Today's run will {sugar} and {people}." }
    return "Today's run will {people}, but make no sugar."
  }

  ending = if is_market_open(game.day) { ", and no passengers will arrive." } else { "." }
  if run.steps() == 0 { return "The engine has nothing to fetch{ending}" }
  if run.sacks > 0 {
    "Today's run will {sugar}{ending}"
  } else {
    "Today's run won't make any sugar yet{ending}"
  }
}
