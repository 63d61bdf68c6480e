// Where the thirty pieces are, and how many more the gang can move today.
import ../rules/game { Game }
import ../rules/railway { pieces_a_day }
import ../rules/track { pieces_owned }

pub view Shed(game: Game) {
  live railway = game.railway

  <section>
    <h2>"Thirty pieces"</h2>
    <svg viewBox="0 0 295 44" aria-hidden="true">
      for i in 0..pieces_owned {
        <path
          class="stock"
          class.spare={i < @railway.track.in_shed}
          d="M{i % 10 * 30} {i / 10 * 16 + 3}h25m0 6h-25m3-9v12m6.3 0v-12m6.3 0v12m6.3 0v-12"
        />
      }
    </svg>
    <p class="tally">
      <span><b>"{@railway.track.in_shed}"</b>" in the shed"</span>
      <span><b>"{@railway.track.laid.size}"</b>" on the ground"</span>
    </p>
    if not game.is_over() {
      <div class="gang">
        <Allowance verb="lay" left={@railway.lays_left()}/>
        <Allowance verb="lift" left={@railway.lifts_left()}/>
      </div>
    }
  </section>
}

view Allowance(verb: Str, left: Int) {
  <p class="allowance">
    <span class="pips" aria-hidden="true">
      for i in 0..pieces_a_day { <i class.unspent={i < left}></i> }
    </span>
    "{left} to {verb} today"
  </p>
}
