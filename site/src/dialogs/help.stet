// The rules, for the player.
import widgets/shortcuts
import ../keys
import ../map/cursor
import ../map/rails { Rails }
import ../rules/hex { Hex }
import ../rules/track { Piece, Track }
import ../rules/calendar {
  days_between_markets, days_in_season, days_of_warning, first_market_day, flood_day,
}
import ../rules/cane { fresh_sweetness }
import ../rules/game { steps_a_day, wagons }
import ../rules/market { seats }
import ../rules/railway { pieces_a_day }
import ../rules/village { most_families }
import ./modal { Modal }

pub view Help(on.close) {
  <Modal label="The rules" on.close={on.close()}>
    <h2 tabindex="-1" autofocus>"Eight fields, and only thirty pieces of track"</h2>
    <p>
      <b>"Lay and lift. "</b>
      "Click between two pegs to lay a piece, or on a piece to lift it. With a mouse, drag to do several. "
      "Each day the gang can lay {pieces_a_day} and lift {pieces_a_day}, but none from under the train. "
      "Changing your mind on the same day is free."
    </p>
    <p>
      <b>"Mind the angles. "</b>
      "Pieces join into curves and switches by themselves, but no train can take a hairpin. "
      "It can back into a switch that faces away, if it has two pieces beyond to pull onto."
    </p>
    <div class="examples">
      <Joint caption="A curve" branches={[Hex(3, 1)]}/>
      <Joint caption="A switch" branches={[Hex(3, 1), Hex(4, 2)]}/>
      <Joint caption="Too sharp" branches={[Hex(1, 1)]}/>
    </div>
    <p>
      <b>"The engine drives itself. "</b>
      "It goes for the oldest load that it can reach, and heads for the mill when its {wagons} wagons are full or there's no more. "
      "It has {steps_a_day} steps a day, and takes one to roll a piece, load a wagon or unload. "
      "Before a run, blue marks the track that it will cover, and STOP where it will end up. "
      "It doesn't come home early on the last day, and cane still aboard at the year's end makes no sugar."
    </p>
    <p>
      <b>"Cane won't wait. "</b>
      "A load makes {fresh_sweetness} sacks on the day it's cut, and one fewer after each night. "
      "Track can't go through standing cane, and nothing grows back under track. "
      "A load is written off when it has no sweetness left, or when new cane stands on its plot."
    </p>
    <p>
      <b>"People settle. "</b>
      "A piece that lies for a season of {days_in_season} days gets a platform and cottages, unless people already live nearby. "
      "While trains can run from there to the mill, its families count as homes on the line. "
      "Lift their piece, and one family leaves each night. "
      "An empty village can fill again, but if settlers build near it first, it's a ruin for good."
    </p>
    <p>
      <b>"Carry them to market. "</b>
      "One opens at the mill on day {first_market_day}, and every {days_between_markets} days after that, and closes on its third night. "
      "As it opens, each family puts a passenger on its platform. "
      "They board the coach's {seats} seats whenever the train is on their piece, and arrive when it touches the yard, and neither takes a step. "
      "They miss the market if they're waiting or aboard when it closes, or waiting on a night when their piece is lifted."
    </p>
    <p>
      <b>"Raise the signal. "</b>
      "The engine goes out of its way for passengers only if you press Signal in the list of villages, or the S key. "
      "There's one signal, which is free to move or lower between runs, and drops when nobody is waiting there. "
      "While a seat is free and the train can get there, it comes before everything but unloading at the mill."
    </p>
    <p>
      <b>"Villages live by the market. "</b>
      "When it closes, a village gains a family, up to {most_families}, if all of its passengers arrived. "
      "If none did, it loses one, but never its last. If only some did, or it sent none, it stays as it is. "
      "An empty village gains one then, if trains can run from there to the mill."
    </p>
    <p>
      <b>"The river floods. "</b>
      "On the night of day {flood_day}, after the engine's last step, it washes out every piece that ends at a ford's peg, unless the train is standing on it. "
      "The water rises for {days_of_warning} days first, and on the last of them the pieces that will go are marked in red. "
      "They go back to the shed and count as lifted, even that night, but cost the gang no lifts. "
      "Track can be laid at the fords again in the morning, and starts its season afresh."
    </p>
    <details>
      <summary>"Keys"</summary>
      <shortcuts.Sheet commands={keys.commands}/>
      <p class="aside-note">"These work while the map has the focus."</p>
      <shortcuts.Sheet commands={cursor.commands}/>
    </details>
    <footer><button class="primary" on.click={on.close()}>"Back to the valley"</button></footer>
  </Modal>
}

// One piece that comes from the west, and those that meet it.
fn sample_track(branches: [Hex]) -> Track {
  joint = Hex(2, 2)
  var track = Track()
  track.lay(Piece(Hex(0, 2), joint), 0)
  for end in branches { track.lay(Piece(joint, end), 0) }
  track
}

view Joint(caption: Str, branches: List<Hex>) {
  live track = sample_track(branches)

  <figure>
    <svg viewBox="34 120 208 110" aria-hidden="true">
      <Rails track={@track} usable={Set.of(@track.laid.keys())}/>
    </svg>
    <figcaption>{caption}</figcaption>
  </figure>
}
