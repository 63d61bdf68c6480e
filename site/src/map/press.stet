// One press on the map, from when the pointer goes down until it gives an order or comes to
// nothing.
//
// A mouse gives its order when it's let go. A finger or a pen may only be stopping the map's glide,
// which the browser can tell. So a touch is in doubt, and counts only if it's sent a context menu
// while it's held, or a click once it's let go.
//
//     mouse        idle → held → the order
//     tap          idle → held in doubt → awaiting a click → the order
//     long press   idle → held in doubt → held → the order
import ../rules/track { Piece }
import ./geometry { Point }
import ./stroke { Stroke }

pub type Press = idle | held(stroke: Stroke, is_in_doubt: Bool) | awaiting_click(order: List<Piece>)

// A pointer goes down. `start` is none if it mustn't begin a stroke, and then any that's held goes
// on. Either way, a touch that was awaiting its click never got one.
pub fn Press.go_down(edit self, start: Point?, is_touch: Bool) {
  if start is some(point) {
    self = :held(Stroke(point), is_in_doubt: is_touch)
  } else if self is :held(stroke, _) {
    self = :held(stroke, is_in_doubt: is_touch)
  } else {
    self = :idle
  }
}

pub fn Press.move_to(edit self, point: Point) {
  if edit self is :held(stroke, _) { stroke.move_to(point) }
}

// Returns the order, if it can be given at once. `marked` has the places that the stroke means.
pub fn Press.let_go(edit self, marked: List<Piece>) -> List<Piece>? {
  :held(_, is_in_doubt) = self else return none
  self = if is_in_doubt { :awaiting_click(marked) } else { :idle }
  if is_in_doubt { none } else { marked }
}

// The browser has sent a context menu.
pub fn Press.confirm_long_press(edit self) {
  if self is :held(stroke, _) { self = :held(stroke, is_in_doubt: false) }
}

// The browser has sent a click. Returns the order that was awaiting it, if any was.
pub fn Press.confirm_tap(edit self) -> List<Piece>? {
  :awaiting_click(order) = copy self else return none
  self = :idle
  order
}

// It's too late for this once the pointer has been let go.
pub fn Press.call_off(edit self) {
  if self is :held(_, _) { self = :idle }
}
