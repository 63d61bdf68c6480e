// The cut cane, oldest first, as the engine sees it.
import ../rules/cane { Load, fresh_sweetness }
import ../rules/game { Game, wagons }

const most_rows = 5

// Loads that one grower cut on the same day. `sample` is any of them.
data Batch { sample: Load, loads: Int = 0, out_of_reach: Int = 0 }

fn batches_of(game: Game) -> List<Batch> {
  var batches = Map<(Int, Int), Batch>()
  for load in game.waiting {
    edit batch = batches.get_or_insert((load.cut_on, Int(load.grower)), Batch { sample: load })
    batch.loads += 1
    if game.route_to(load.hex) is none { batch.out_of_reach += 1 }
  }

  batches.values().sorted_by(batch => batch.sample.cut_on)
}

pub view Queue(game: Game) {
  live batches = batches_of(game)

  <section>
    <h2>"Cut cane, oldest first"</h2>
    <ol class="ledger queue">
      for i, batch in @batches key i {
        if i < most_rows {
          <BatchRow batch={batch} sweetness={batch.sample.sweetness(game.day)}/>
        }
      }
      if @batches.size > most_rows {
        hidden = @batches[most_rows..].sum(batch => batch.loads)
        <li class="aside-note">"and {hidden.with_noun("more load", "more loads")}"</li>
      }
    </ol>
    if game.waiting.is_empty() {
      <p class="aside-note">"Nothing is waiting in the fields."</p>
    }
    <p class="aside-note wagons-full">
      "{game.aboard.size} of {wagons} wagons full. A fresh load makes {fresh_sweetness} sacks, and one fewer after each night."
    </p>
  </section>
}

view BatchRow(batch: Batch, sweetness: Int) {
  <li>
    <b class="sweetness {cane.freshness(sweetness).name}" title="Sacks in each load">
      "{sweetness} "
    </b>
    "{batch.sample.grower.title}, {batch.loads.with_noun("load", "loads")} "
    <em class.trouble={batch.out_of_reach > 0}>
      if batch.out_of_reach == 0 { "in reach" } else { "{batch.out_of_reach} out of reach" }
    </em>
  </li>
}
