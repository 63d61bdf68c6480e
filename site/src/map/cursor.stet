// A cursor that walks from peg to peg, for playing with the keyboard.
import widgets/shortcuts { Command }
import ../playback
import ../rules/game { Game }
import ../rules/hex { Column, Hex, Row }
import ../rules/track { Piece }
import ../session
import ./geometry { peg_of }

// A walk only moves the cursor. Work also lays or lifts the piece that it passes over.
pub type Stride = walk(across: Int, down: Int) | work(across: Int, down: Int)

pub const commands: List<Command<Stride>> = [
  Command { id: Stride.walk(-2, 0), label: "Cursor west", keys: "left" },
  Command { id: Stride.walk(2, 0), label: "Cursor east", keys: "right" },
  Command { id: Stride.walk(0, -1), label: "Cursor north", keys: "up" },
  Command { id: Stride.walk(0, 1), label: "Cursor south", keys: "down" },
  Command { id: Stride.work(-1, -1), label: "Lay or lift northwest", keys: "w" },
  Command { id: Stride.work(1, -1), label: "Lay or lift northeast", keys: "e" },
  Command { id: Stride.work(-2, 0), label: "Lay or lift west", keys: "a" },
  Command { id: Stride.work(2, 0), label: "Lay or lift east", keys: "d" },
  Command { id: Stride.work(-1, 1), label: "Lay or lift southwest", keys: "z" },
  Command { id: Stride.work(1, 1), label: "Lay or lift southeast", keys: "x" },
]

var listener = shortcuts.Listener()

// Until it's moved, the cursor stays by the last wagon.
var moved_to: Hex? = none
live current_peg: Hex = @moved_to else session.game.railway.train.tail

pub fn press(event: KeyEvent) {
  stride = @listener.press(event, commands) else return
  bring_into_sight()
  match stride {
    :walk(across, down) => @moved_to = step_from(@current_peg, across, down) else @current_peg
    :work(across, down) => work_toward(step_from(@current_peg, across, down) else return)
  }
}

fn work_toward(next: Hex) {
  if playback.is_playing { return }
  session.give_order([Piece(@current_peg, next)])
  @moved_to = if session.refusal is none { next } else { @current_peg }
}

// There's no peg straight above or below another, so going north or south zigzags.
fn step_from(hex: Hex, across: Int, down: Int) -> Hex? {
  zigzag = if hex.row % 2 == 0 { 1 } else { -1 }
  column = hex.column + (if across == 0 { zigzag } else { across })
  Hex(try Column.of(column), try Row.of(hex.row + down))
}

// The arrow keys move the cursor, so in a small window it has to do the scrolling for them.
pub action bring_into_sight() {
  restart if running

  await next_draw()
  Window.scroll_into_view("cursor-surroundings")
}

pub fn put_away() { @moved_to = none }

pub view Cursor() {
  <g transform={peg_of(@current_peg).translation()}>
    <circle class="cursor" class.in-use={@moved_to is not none} r="18"/>
    // This takes in the six pegs to which the next piece could go.
    <circle id="cursor-surroundings" fill="none" r="100"/>
  </g>
}

// Tells a screen reader what's at the cursor.
pub view CursorReadout() {
  <p class="sr-only readout" aria-live="polite">
    if @moved_to is some(hex) { {describe(session.game, hex)} }
  </p>
}

fn describe(game: Game, hex: Hex) -> Text {
  var parts: List<Text> = ["Row {hex.row + 1}, peg {hex.column / 2 + 1}"]
  if game.valley.ground_at(hex)?.can_bear_track() != true { parts.push("Impassable") }
  if game.plots.get(hex) is some(plot) {
    parts.push("{plot.stage().title} in {plot.grower.title}'s field")
  }

  if game.waiting.any(load => load.hex == hex) { parts.push("A load is waiting") }
  if game.railway.track.covers(hex) { parts.push("Track") }
  parts.join(". ")
}
