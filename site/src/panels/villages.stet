// How each village is getting on, and its passengers with it.
import ../double_click
import ../playback
import ../rules/calendar { is_market_open, market_closing, market_opening }
import ../rules/game { Game }
import ../rules/market { seats }
import ../rules/village { Service, Village, most_families, village_name }
import ../session

fn mood(village: Village, service: Service) -> Str {
  if village.is_ruin { return "in ruins" }
  match service {
    :served if village.families == 0 => "filling again"
    :served => if village.families == most_families { "thriving" } else { "on the line" }
    :cut_off => "no trains"
    :lifted => if village.families == 0 { "deserted" } else { "leaving" }
  }
}

fn market_news(game: Game) -> Text {
  (opening, closing) = (market_opening(game.day), market_closing(game.day))
  if game.is_over() { return "The last market has closed." }
  if game.day < opening { return "The market opens on day {opening}." }
  if game.day < closing { return "The market closes on day {closing}, at night." }
  "The market closes tonight."
}

table outlook(change: Int) -> Str {
  1    => "gains a family"
  0    => "no change"
  else => "loses a family"
}

pub view Villages(game: Game) {
  <section>
    <h2>"Villages"</h2>
    <p class="market" class.open={is_market_open(game.day)}>
      <b>{market_news(game)}</b>
      <span>" {game.market.seats_taken()} of {seats} seats taken."</span>
    </p>
    if game.villages.is_empty() {
      <p class="aside-note">
        "None yet. Track that lies for a whole season of eight days attracts settlers."
      </p>
    }
    <ul class="ledger villages">
      for i, village in game.villages key i {
        service = game.service_at(village)
        <li>
          <p class="standing">
            <span>
              <b>{village_name(i)}</b>", {village.families.with_noun("family", "families")} "
            </span>
            <em class.trouble={service != :served or village.is_ruin}>{mood(village, service)}</em>
          </p>
          if not village.is_ruin or game.market.party_from(i).sent > 0 {
            <Passengers game={game} index={i}/>
          }
        </li>
      }
    </ul>
  </section>
}

// Between markets, the figures are the last one's.
view Passengers(game: Game, index: Size) {
  party = game.market.party_from(index)

  <p class="party aside-note">
    "{party.waiting} waiting, {party.aboard} aboard, {party.arrived} arrived, {party.missed} missed"
  </p>
  if is_market_open(game.day) {
    change = game.change_at_closing(index)
    <p class="outlook aside-note">
      "If it closed now: "
      <span class.gain={change > 0} class.loss={change < 0}>{outlook(change)}</span>
    </p>
  }
  if party.waiting > 0 {
    <SignalButton index={index} is_up={game.market.signal == index}/>
  }
}

view SignalButton(index: Size, is_up: Bool) {
  <button
    class="small"
    class.primary={is_up}
    aria-label="{if is_up { "Lower the signal at" } else { "Signal" }} {village_name(index)}"
    disabled={playback.is_playing}
    on.click={
      if double_click.button_should_ignore(event) { return }
      session.set_signal(if is_up { none } else { index })
    }
  >
    if is_up { "Lower" } else { "Signal" }
  </button>
}
