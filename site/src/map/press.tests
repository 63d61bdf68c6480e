import ../rules/hex { Hex }

const start = Point(400.0, 358.0)
const marked: List<Piece> = [Piece(Hex(8, 4), Hex(10, 4))]

fn pressed(is_touch: Bool) -> Press {
  var press = Press.idle
  press.go_down(start, is_touch)
  press
}

test "a mouse gives its order when it's let go, and not again at its click" {
  var press = pressed(false)
  expect press.let_go(marked) == marked
  expect press.confirm_tap() is none
}

test "a tap gives its order at its click, just once" {
  var press = pressed(true)
  expect press.let_go(marked) is none
  expect press.confirm_tap() == marked
  expect press.confirm_tap() is none
}

test "a long press gives its order when it's let go" {
  var press = pressed(true)
  press.confirm_long_press()
  expect press.let_go(marked) == marked
  expect press.confirm_tap() is none
}

test "a touch that got no click is forgotten at the next press, even one that's ignored" {
  var press = pressed(true)
  _ = press.let_go(marked)
  press.go_down(none, true)
  expect press.let_go(marked) is none
  expect press.confirm_tap() is none
}

test "a press that's called off gives no order" (is_touch: Bool) {
  var press = pressed(is_touch)
  press.call_off()
  expect press.let_go(marked) is none
  expect press.confirm_tap() is none
}
