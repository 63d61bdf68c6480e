// The game that's being played, and each thing that the player can do to it.
import storage
import extra/undo
import widgets/toasts
import ./playback
import ./rules/forecast { Forecast }
import ./rules/game { Game }
import ./rules/orders
import ./rules/refusal { Refusal }
import ./rules/track { Piece }
import ./rules/valley { Valley }

live saved = storage.slot("game", Game(:sweetwater), on.outside_change: forget_the_past())
var history = undo.History<Game>.new()

// Why the latest order wasn't carried out in full.
pub var refusal: Refusal? = none

pub live game: Game = @saved.value
pub live todays_run = Forecast(@morning)
pub live can_undo = @history.can_undo()

// While a day is being shown, the page is a little behind the game.
pub live shown: Game = playback.step?.before else @game

// What's foreseen from the morning stays put while its run is shown.
pub live morning: Game = if playback.is_playing and playback.start is some(start) {
  start
} else {
  @game
}

// Another game may have a village of the same name, so this says where it is too.
pub data Founding { valley: Valley, index: Size, platform: Piece }

// Whether the game has this village, and people still live there.
pub fn Founding.stands_in(self, other: Game) -> Bool {
  village = other.villages.get(@index) else return false
  other.valley == @valley and village.platform == @platform and village.families > 0
}

// The villages that this tab's runs have founded, and that haven't been taken away since.
pub var foundings = Set<Founding>()

task forget_lost_villages {
  restart on @game

  now = copy @game
  @foundings.retain(founding => founding.stands_in(now))
}

task report_unreadable_save {
  run while @saved.is_unreadable

  toasts.show("Your saved game couldn't be read, so this is a new one.", kind: :error, duration: 0s)
}

pub fn give_order(places: [Piece]) {
  if playback.is_playing { return }
  var next = copy @game
  @refusal = orders.first_refusal(orders.carry_out(edit next, places))
  advance_to(next)
}

// Raises the signal at this village, or lowers it if there's none.
pub fn set_signal(village: Size?) {
  if playback.is_playing { return }
  var next = copy @game
  next.set_signal(village) catch refusal {
    @refusal = refusal
    return
  }

  @refusal = none
  advance_to(next)
}

// Moves the signal on to the next village where passengers wait, and lowers it after the last.
pub fn move_signal_on() {
  market = @game.market
  from = market.signal.map(village => village + 1) else 0
  set_signal(market.parties[from..].find_where(party => party.waiting > 0).map(at => from + at))
}

pub fn run_or_skip() {
  if playback.is_playing { return playback.stop() }
  before = copy @game
  var next = copy before
  steps = next.run_day()
  @refusal = none
  if not advance_to(next) { return }
  playback.play(before, steps)
  for i in before.villages.size..next.villages.size {
    @foundings.add(Founding { valley: next.valley, index: i, platform: next.villages[i].platform })
  }
}

pub fn take_back() {
  var earlier = copy @game
  if not @history.undo(edit earlier) { return }
  clear_display()
  replace_game(earlier)
}

pub fn start_year(valley: Valley) {
  clear_display()
  advance_to(Game(valley))
}

// Clears what was being shown about a game that has just been replaced.
fn clear_display() {
  playback.stop()
  @refusal = none
}

// Returns whether the game moved on to this one.
fn advance_to(next: Game) -> ignorable Bool {
  if next == @game { return false }
  @history.record(@game)
  replace_game(next)
}

type OutOfDate {}

// A tab that the browser has frozen doesn't hear of what the others save. If this one has missed
// anything, it catches up instead of saving, and returns false.
fn replace_game(next: Game) -> ignorable Bool {
  seen = copy @game
  @saved.change(newest => {
    if newest != seen { fail OutOfDate {} }
    newest = copy next
  }) catch _ {
    @saved.read_again()
    toasts.show("The game has moved on in another tab, so that move wasn't made.", duration: 9s)
    return false
  }

  true
}

// Another game has taken this one's place, and Undo mustn't write over it.
fn forget_the_past() {
  clear_display()
  @history.clear()
}
