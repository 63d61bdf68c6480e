import ./map/board { Board }
import ./panels/shed { Shed }
import ./rules/calendar { season_of }
import ./session

view Page() {
  <div
    class="page light season-{season_of(session.game.day).name}"
    on.keydown.escape={board.call_off()}
  >
    <header class="masthead">
      <h1>"The Portable Cane Railway"</h1>
    </header>
    <main>
      <Board/>
      <p role="status">{session.refusal?.message else ""}</p>
    </main>
    <aside>
      <Shed railway={session.game.railway}/>
    </aside>
  </div>
}
