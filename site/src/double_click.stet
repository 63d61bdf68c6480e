// Tells the second half of a double click or tap from a press that the player meant. The browser's
// own count won't do, since not every phone keeps one for taps.

const most_milliseconds = 500.0
const most_pixels = 40.0

var first_half: PointerEvent? = none
var latest_press: PointerEvent? = none

// A key that works a button sends a click too, with a count of 0.
fn is_by_key(click: PointerEvent) -> Bool { click.click_count == 0 }

// Takes note of a click that changes what a second one would do.
pub fn begin(click: PointerEvent) {
  if is_by_key(click) { return }
  @first_half = click
  @latest_press = none
}

pub fn note_press(press: PointerEvent) { @latest_press = press }

pub fn is_second_press(press: PointerEvent) -> Bool {
  first = @first_half else return false
  if press.time_stamp - first.time_stamp >= most_milliseconds { return false }
  (press.client_x - first.client_x).hypot(press.client_y - first.client_y) <= most_pixels
}

// A click is judged by when its press began, however long that was held.
pub fn is_second_click(click: PointerEvent) -> Bool {
  not is_by_key(click) and @latest_press is some(press) and is_second_press(press)
}
