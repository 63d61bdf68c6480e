import widgets/toasts
import ./map/board { Board }
import ./panels/controls { Controls }
import ./panels/progress { Progress }
import ./panels/queue { Queue }
import ./panels/shed { Shed }
import ./panels/villages { Villages }
import ./panels/year_strip { YearStrip }
import ./rules/calendar { season_of }
import ./session

view Page() {
  <div
    class="page light season-{season_of(session.shown.day).name}"
    on.keydown.escape={board.call_off()}
  >
    <header class="masthead">
      <h1>"The Portable Cane Railway"</h1>
      <YearStrip day={session.shown.day}/>
    </header>
    <main>
      <Board/>
      <Controls/>
    </main>
    <aside>
      <Shed railway={session.shown.railway}/>
      <section><h2>"By the year's end"</h2><Progress game={session.shown}/></section>
      <Queue game={session.shown}/>
      <Villages game={session.shown}/>
    </aside>
    <toasts.ToastList/>
  </div>
}
