// Warns of the flood, and says the next day what it took.
import ../rules/calendar { flood_day, river_rise }
import ../rules/forecast { Forecast }
import ../rules/game { Game }

fn pieces(count: Int) -> Text { count.with_noun("piece", "pieces") }

// `game` is as it stood before the run.
fn tonights_loss(game: Game, run: Forecast) -> Text {
  lost = run.washed_out.size
  spared = game.railway.track.laid.count((piece, _) => game.valley.is_at_ford(piece)) - lost
  loss = "{if lost == 0 { "No pieces" } else { pieces(lost) }} will be washed out."
  if spared == 0 { return loss }
  "{loss} The train will stop at a ford, and hold {pieces(spared)} down."
}

pub view FloodNews(game: Game, run: Forecast) {
  if game.day == flood_day {
    <Notice headline="The flood comes tonight." detail={tonights_loss(game, run)}/>
  } else if river_rise(game.day) > 0 {
    <Notice
      headline="The flood comes on the night of day {flood_day}."
      detail="It will wash out the track at the fords."
    />
  } else if game.day == flood_day + 1 and game.washed_out > 0 {
    were = if game.washed_out == 1 { "was" } else { "were" }
    <Notice
      headline="The flood has passed."
      detail="{pieces(game.washed_out)} {were} washed out, and went back to the shed."
    />
  }
}

view Notice(headline: Str, detail: Str) {
  <p class="flood" role="status"><b>{headline}</b><span>" {detail}"</span></p>
}
