// The map as something to click and drag on.
import ../double_click
import ../playback
import ../rules/orders { Outcome }
import ../rules/track { Piece }
import ../session
import ./cursor { Cursor, CursorReadout }
import ./geometry { Point, map_height, map_width, middle_of, peg_of }
import ./picture { Picture }
import ./stroke { Stroke, place_near }

var hover: Point? = none
var stroke: Stroke? = none

// A finger or a pen may only be stopping the map's glide, which the browser can tell. So a touch
// counts only if it's sent a click once it's let go, or a context menu while it's held.
var is_in_doubt = false
var order_in_doubt: List<Piece>? = none

live marked: List<Piece> = marked_places()
live outcomes = orders.preview(session.game, @marked)

fn marked_places() -> List<Piece> {
  if playback.is_playing { return [] }
  (track, train) = (session.game.railway.track, session.game.railway.train)
  if @stroke is some(stroke) { return stroke.places(track, train) }
  if @hover is some(point) { [place_near(point, track, train)] } else { [] }
}

fn point_of(event: PointerEvent) -> Point { Point(event.x, event.y) * (map_width / event.width) }

fn press(event: PointerEvent) {
  cursor.put_away()
  @is_in_doubt = event.touch or event.pen
  @order_in_doubt = none
  if double_click.is_second_press(event) { return }
  if event.button == 0 and not event.ctrl { @stroke = Stroke(point_of(event)) }
}

fn follow(event: PointerEvent) {
  if edit @stroke is some(stroke) {
    stroke.move_to(point_of(event))
  } else if not event.touch {
    @hover = point_of(event)
  }
}

// Nothing is laid or lifted until the pointer is let go, so a drag can be called off.
fn release() {
  if @stroke is not none {
    if @is_in_doubt {
      @order_in_doubt = marked_places()
    } else {
      session.give_order(marked_places())
    }
  }

  call_off()
}

fn confirm_tap() {
  if @order_in_doubt.take() is some(places) { session.give_order(places) }
}

pub fn call_off() {
  @stroke = none
  @hover = none
}

pub view Board() {
  <div class="frame">
    // allow(a11y): a click here only confirms a touch, and the keys work through the cursor.
    <svg
      class="valley"
      viewBox="0 0 {map_width} {map_height}"
      role="application"
      aria-label="The valley"
      tabindex="0"
      on.keydown={cursor.press(event)}
      on.keyup={if event.key == "Tab" { cursor.bring_into_sight() }}
      on.pointerdown={press(event)}
      on.pointermove={follow(event)}
      on.pointerup={release()}
      on.click={confirm_tap()}
      on.contextmenu={@is_in_doubt = false}
      on.pointercancel={call_off()}
      on.pointerleave={@hover = none}
    >
      <g pointer-events="none">
        <Picture game={session.shown} morning={session.morning} run={session.todays_run}/>
        for outcome in @outcomes key outcome.piece { <Ghost outcome={outcome}/> }
        <Cursor/>
      </g>
    </svg>
  </div>
  <p class="swipe-hint aside-note">"Swipe the map to see the rest of the valley."</p>
  <CursorReadout/>
}

// Shows what will happen to a place when the pointer is let go.
view Ghost(outcome: Outcome) {
  piece = outcome.piece
  heading = (peg_of(piece.east) - peg_of(piece.west)).degrees()

  <g class="ghost-piece" transform="{middle_of(piece).translation()} rotate({heading})">
    match outcome.effect {
      :laid => <g class="to-lay">
        <rect x="-46" y="-13" width="92" height="26" rx="13"/>
        <path d="M-38-5h76M-38 5h76M-30-8v16M-15-8v16M0-8v16M15-8v16M30-8v16"/>
      </g>
      :lifted => <g class="to-lift">
        <rect x="-46" y="-15" width="92" height="30" rx="15"/>
        <circle r="12"/>
        <path transform="rotate({-heading})" d="M0 6v-12m-5 5l5-5 5 5"/>
      </g>
      :refused(_) => <g class="refused">
        <rect x="-46" y="-13" width="92" height="26" rx="13"/>
        <path transform="rotate({-heading})" d="M-5-5l10 10m0-10l-10 10"/>
      </g>
    }
  </g>
}
