// The map as something to click and drag on.
import ../double_click
import ../playback
import ../rules/orders { Outcome }
import ../rules/track { Piece }
import ../session
import ./cursor { Cursor, CursorReadout }
import ./geometry { Point, map_height, map_width, middle_of, peg_of }
import ./picture { Picture }
import ./press { Press }
import ./stroke { place_near }

var hover: Point? = none
var press = Press.idle

live marked: List<Piece> = marked_places()
live outcomes = orders.preview(session.game, @marked)

fn marked_places() -> List<Piece> {
  if playback.is_playing { return [] }
  (track, train) = (session.game.railway.track, session.game.railway.train)
  if @press is :held(stroke, _) { return stroke.places(track, train) }
  if @hover is some(point) { [place_near(point, track, train)] } else { [] }
}

fn point_of(event: PointerEvent) -> Point { Point(event.x, event.y) * (map_width / event.width) }

fn begin_press(event: PointerEvent) {
  cursor.put_away()
  is_meant = event.button == 0 and not event.ctrl and not double_click.map_should_ignore(event)
  @press.go_down(if is_meant { point_of(event) } else { none }, event.touch or event.pen)
}

fn follow(event: PointerEvent) {
  if @press is :held(_, _) {
    @press.move_to(point_of(event))
  } else if not event.touch {
    @hover = point_of(event)
  }
}

// Nothing is laid or lifted until the pointer is let go, so a drag can be called off.
fn release() {
  places = marked_places()
  if @press.let_go(places) is some(order) { session.give_order(order) }
  @hover = none
}

fn confirm_tap() {
  if @press.confirm_tap() is some(order) { session.give_order(order) }
}

pub fn call_off() {
  @press.call_off()
  @hover = none
}

pub view Board() {
  <div class="frame">
    // allow(a11y): a click here only confirms a touch, and the keys work through the cursor.
    <svg
      class="valley"
      viewBox="0 0 {map_width} {map_height}"
      role="application"
      aria-label="The valley"
      tabindex="0"
      on.keydown={cursor.press(event)}
      on.keyup={if event.key == "Tab" { cursor.bring_into_sight() }}
      on.pointerdown={begin_press(event)}
      on.pointermove={follow(event)}
      on.pointerup={release()}
      on.click={confirm_tap()}
      on.contextmenu={@press.confirm_long_press()}
      on.pointercancel={call_off()}
      on.pointerleave={@hover = none}
    >
      <g pointer-events="none">
        <Picture game={session.shown} morning={session.morning} run={session.todays_run}/>
        for outcome in @outcomes key outcome.piece { <Ghost outcome={outcome}/> }
        <Cursor/>
      </g>
    </svg>
  </div>
  <p class="swipe-hint aside-note">"Swipe the map to see the rest of the valley."</p>
  <CursorReadout/>
}

// Shows what will happen to a place when the pointer is let go.
view Ghost(outcome: Outcome) {
  piece = outcome.piece
  heading = (peg_of(piece.east) - peg_of(piece.west)).degrees()

  <g class="ghost-piece" transform="{middle_of(piece).translation()} rotate({heading})">
    match outcome.effect {
      :laid => <g class="to-lay">
        <rect x="-46" y="-13" width="92" height="26" rx="13"/>
        <path d="M-38-5h76M-38 5h76M-30-8v16M-15-8v16M0-8v16M15-8v16M30-8v16"/>
      </g>
      :lifted => <g class="to-lift">
        <rect x="-46" y="-15" width="92" height="30" rx="15"/>
        <circle r="12"/>
        <path transform="rotate({-heading})" d="M0 6v-12m-5 5l5-5 5 5"/>
      </g>
      :refused(_) => <g class="refused">
        <rect x="-46" y="-13" width="92" height="26" rx="13"/>
        <path transform="rotate({-heading})" d="M-5-5l10 10m0-10l-10 10"/>
      </g>
    }
  </g>
}
