// The page: the map in the middle, the cooperative's books beside it, and its dialogs.
import icons { Icon }
import widgets/shortcuts
import widgets/toasts
import ./dialogs/help { Help }
import ./keys
import ./dialogs/report { Report }
import ./dialogs/valleys { Valleys }
import ./double_click
import ./map/board { Board }
import ./panels/controls { Controls }
import ./panels/flood_news { FloodNews }
import ./panels/news { News }
import ./panels/progress { Progress }
import ./panels/queue { Queue }
import ./panels/shed { Shed }
import ./panels/villages { Villages }
import ./panels/year_strip { YearStrip }
import ./rules/calendar { season_of }
import ./rules/game { Game }
import ./rules/orders
import ./session

// No control goes round the calls whose rules are proved.
claim never uses Game.work except [Game.run_day]
claim never uses Game.lay except [orders.carry_out]
claim never uses Game.lift except [orders.carry_out]

// The game is saved only by the one function that looks out for other tabs.
claim never uses Storage.set except [session.replace_game]

type Dialog = help | report | valleys

var dialog: Dialog? = none
var listener = shortcuts.Listener()

task present_report {
  run while session.shown.is_over()

  @dialog = :report
}

fn press(event: KeyEvent) {
  // A key that's held down mustn't run through the whole year.
  if event.repeat { return }
  action = @listener.press(event, keys.commands) else return
  match action {
    :run => session.run_or_skip()
    :signal => session.move_signal_on()
    :undo => session.take_back()
    :help => @dialog = :help
    :call_off => board.call_off()
  }
}

view Page() {
  <div
    class="page light season-{season_of(session.shown.day).name}"
    on.keydown={press(event)}
    on.pointerdown={double_click.note_press_for_buttons(event)}
  >
    <header class="masthead">
      <h1>"The Portable Cane Railway"</h1>
      <YearStrip day={session.shown.day}/>
      <div class="row">
        <button class="ghost" on.click={@dialog = :help}>
          <Icon name={icons.book_open}/>"How to play"
        </button>
        <button class="ghost" on.click={@dialog = :valleys}>
          <Icon name={icons.map}/>"New game"
        </button>
      </div>
    </header>
    <main>
      <Board/>
      <Controls on.read_report={@dialog = :report}/>
    </main>
    <aside>
      <FloodNews game={session.morning} run={session.todays_run}/>
      <Shed game={session.shown}/>
      <section><h2>"By the year's end"</h2><Progress game={session.shown}/></section>
      <Villages game={session.shown}/>
      <Queue game={session.shown}/>
    </aside>
    if @dialog is some(dialog) { <OpenDialog which={dialog}/> }
    <News/>
    <toasts.ToastList on.click={double_click.guard_against_second_half(event)}/>
  </div>
}

view OpenDialog(which: Dialog) {
  match which {
    :help => <Help on.close={@dialog = none}/>
    // Another tab may have started a new year since the report was opened.
    :report => if session.shown.is_over() {
      <Report game={session.game} on.close={@dialog = none} on.play_again={@dialog = :valleys}/>
    }
    :valleys => <Valleys
      on.close={@dialog = none}
      on.choose={
        session.start_year(value)
        @dialog = none
      }
    />
  }
}
