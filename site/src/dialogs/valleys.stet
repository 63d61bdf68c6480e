// Chooses a valley for a new game.
import ../double_click
import ../map/geometry { map_height, map_width }
import ../map/picture { Farmland }
import ../map/scenery { Landmarks }
import ../rules/game { Game }
import ../rules/valley { Valley }
import ./modal { Modal }

pub view Valleys(on.close, on.choose: Valley) {
  <Modal label="Choose a valley" on.close={on.close()}>
    <h2>"Choose a valley"</h2>
    <div class="choices season-cool">
      for valley in Valley.all {
        <button
          class="plain"
          aria-label={valley.title}
          on.click={if not double_click.button_should_ignore(event) { on.choose(valley) }}
        >
          <svg viewBox="0 0 {map_width} {map_height}" aria-hidden="true">
            <Farmland game={Game(valley)}/>
            <Landmarks valley={valley}/>
          </svg>
          <b>{valley.title}</b>
          <small>{valley.description}</small>
        </button>
      }
    </div>
    <p class="aside-note">
      "This starts a new year in place of the present one. Undo brings that back."
    </p>
    <footer><button on.click={on.close()}>"Cancel"</button></footer>
  </Modal>
}
