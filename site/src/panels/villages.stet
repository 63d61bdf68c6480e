// How each village is getting on.
import ../rules/game { Game }
import ../rules/village { Service, Village, most_families }

fn mood(place: Village, service: Service) -> Str {
  if place.is_ruin { return "in ruins" }
  match service {
    :served => if place.families == most_families { "thriving" } else { "on the line" }
    :cut_off => "no trains"
    :lifted => if place.families == 0 { "deserted" } else { "leaving" }
  }
}

pub view Villages(game: Game) {
  <section>
    <h2>"Villages"</h2>
    if game.villages.is_empty() {
      <p class="aside-note">
        "None yet. Track that lies for a whole season of eight days attracts settlers."
      </p>
    }
    <ul class="ledger villages">
      for i, place in game.villages key i {
        service = game.service_at(place)
        <li>
          <span><b>{village.name(i)}</b>", {place.families.with_noun("family", "families")} "</span>
          <em class.trouble={service != :served or place.is_ruin}>{mood(place, service)}</em>
        </li>
      }
    </ul>
  </section>
}
