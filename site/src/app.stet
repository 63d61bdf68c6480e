import ./map/geometry { map_height, map_width }
import ./map/picture { Picture }
import ./rules/calendar { season_of }
import ./rules/game { Game }

var game = Game(:sweetwater)

view Page() {
  <main class="light season-{season_of(@game.day).name}">
    <svg class="valley" viewBox="0 0 {map_width} {map_height}" role="img" aria-label="The valley">
      <Picture game={@game}/>
    </svg>
  </main>
}
