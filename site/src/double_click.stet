// Tells the second half of a double click or tap from a press that the player meant. The browser's
// own count won't do, since not every phone keeps one for taps.
//
// A new button needs at most two of these calls, both in its `on.click`:
// - If it changes the game, it first asks `button_should_ignore`.
// - If a second click would do something else there, because the button goes or changes its job, it
//   then calls `guard_against_second_half`. `Modal` and the page do that for every click in a
//   dialog or on a notice.

const most_milliseconds = 500.0
const most_pixels = 40.0

var first_half: PointerEvent? = none
var latest_press: PointerEvent? = none

// Has the buttons and the map ignore a press that comes just after this click, and close to it.
pub fn guard_against_second_half(click: PointerEvent) {
  if is_by_key(click) { return }
  @first_half = click
  @latest_press = none
}

// A click is judged by when its press began, however long that was held.
pub fn button_should_ignore(click: PointerEvent) -> Bool {
  not is_by_key(click) and @latest_press is some(press) and is_second_half(press)
}

// A click doesn't say when its press began, so the page and `Modal` pass on every press.
pub fn note_press_for_buttons(press: PointerEvent) { @latest_press = press }

// The map starts work as the pointer goes down, so it asks about the press itself.
pub fn map_should_ignore(press: PointerEvent) -> Bool { is_second_half(press) }

fn is_second_half(press: PointerEvent) -> Bool {
  first = @first_half else return false
  if press.time_stamp - first.time_stamp >= most_milliseconds { return false }
  (press.client_x - first.client_x).hypot(press.client_y - first.client_y) <= most_pixels
}

// A key that works a button sends a click too, with a count of 0.
fn is_by_key(click: PointerEvent) -> Bool { click.click_count == 0 }
