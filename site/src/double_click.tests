import test_tabs { BrowserTab, css, wait }
import ./map/geometry { Point }
import ./rules/hex { Hex }
import ./testing/games { long_line_on }
import ./testing/tabs { allowances, click_between, date, open_game, saved_game, tally }

with test_tabs

test "a double click on Run the engine doesn't pass over the flood's notice" {
  tab = open_game(long_line_on(27))
  tab.double_click("Run the engine")
  expect date(tab) == "Day 28" and tab.has_text(css(".flood"), "1 piece was washed out")
  wait(1s)
  tab.click("Run the engine")
  expect date(tab) == "Day 29"
}

test "a double click on Skip to morning ends just that day" {
  tab = open_game(long_line_on(26))
  tab.click("Signal Patience")
  tab.click("Run the engine")
  wait(1s)
  tab.double_click("Skip to morning")
  expect date(tab) == "Day 27" and saved_game(tab).day == 27 and tab.is_visible("Run the engine")
}

test "a double click on a valley starts its year and lays nothing" {
  tab = open_game(long_line_on(20))
  tab.resize(1366, 850)
  tab.click("New game")
  wait(1s)
  tab.double_click("Sweetwater Flats")
  expect date(tab) == "Day 1" and tally(tab) == "27 in the shed, 3 on the ground"
  expect allowances(tab) == "5 to lay today, 5 to lift today"
  tab.click("Undo")
  expect date(tab) == "Day 20"
}

type Device = desktop | phone

fn open_on(device: Device, day: Int) -> BrowserTab {
  tab = open_game(long_line_on(day))
  if device == :phone { tab.resize(390, 664) } else { tab.resize(1366, 850) }
  tab
}

fn middle_of(tab: BrowserTab, target: Str) -> Point {
  box = tab.bounding_box(target)
  Point(box.x + box.width / 2.0, box.y + box.height / 2.0)
}

// Presses whatever is at this point of the window.
fn press_at(tab: BrowserTab, device: Device, point: Point, held: Duration = 0s) {
  surface = css(if tab.count(css("dialog")) > 0 { "dialog" } else { "html" })
  box = tab.bounding_box(surface)
  (x, y) = (point.x - box.x, point.y - box.y)
  if device == :phone {
    tab.finger_down(surface, x, y)
    wait(held)
    tab.finger_up()
  } else {
    tab.point_at(surface, x, y)
    tab.pointer_down()
    wait(held)
    tab.pointer_up()
  }
}

// The second half is as late, as far off and as slow as it can well be.
fn expect_second_half_to_do_nothing(tab: BrowserTab, device: Device, point: Point) {
  press_at(tab, device, point)
  before = saved_game(tab)
  wait(450ms)
  press_at(tab, device, point + Point(-30.0, 0.0), held: 200ms)
  expect saved_game(tab) == before
}

test "the second half of a double click or tap on any such button leaves the game alone" {
  set_time_limit(240s)
  buttons: List<(Int, List<Text>, Text)> = [
    (27, [], "Run the engine"),
    (32, [], "Run the engine"),
    (26, ["Signal Patience"], "Run the engine"),
    (26, ["Signal Patience", "Run the engine"], "Skip to morning"),
    (8, ["Run the engine"], "OK"),
    (10, ["How to play"], "Back to the valley"),
    (10, ["New game"], "Sweetwater Flats"),
    (10, ["New game"], "Heron Lake"),
    (10, ["New game"], "Dragon's Back"),
    (10, ["New game"], "Cancel"),
    (32, ["Run the engine"], "Look at the valley"),
    (32, ["Run the engine"], "Play again"),
  ]
  (day, earlier, button) = buttons[each(0..buttons.size)]
  device = each(Device.desktop, Device.phone)
  tab = open_on(device, day)
  for label in earlier { tab.click(label) }
  wait(1s)

  // Two villages are announced, and either notice will do.
  target = if button == "OK" { css(".toasts > :first-child button", text: "OK") } else { button }
  tab.hover(target)
  expect_second_half_to_do_nothing(tab, device, middle_of(tab, target))
}

test "a double click that closes a dialog doesn't work whatever was behind it" {
  set_time_limit(120s)
  tab = open_on(:desktop, 9)
  tab.press("r")
  point = match each("map", "Run the engine", "Undo", "Signal Patience") {
    "map" => middle_of(tab, css(".valley")) + Point(0.0, 280.0)
    label => middle_of(tab, label) + Point(15.0, 0.0)
  }

  tab.click("New game")
  wait(1s)
  expect_second_half_to_do_nothing(tab, :desktop, point)
  expect tab.count(css("dialog")) == 0 and tab.count(css(".problem")) == 0
}

test "quick presses on the map, on Undo and on Signal all count" {
  set_time_limit(120s)
  device = each(Device.desktop, Device.phone)
  tab = open_on(device, 10)
  tab.hover(css(".valley"))
  map = tab.bounding_box(css(".valley"))
  line = Point(map.x, map.y) + Point(474.0, 431.0) * (map.width / 1074.0)
  for pieces in [7, 8, 7] {
    press_at(tab, device, line)
    expect saved_game(tab).railway.track.laid.size == pieces
  }

  tab.hover("Undo")
  for pieces in [8, 7, 8] {
    press_at(tab, device, middle_of(tab, "Undo"))
    expect saved_game(tab).railway.track.laid.size == pieces
  }

  tab.hover("Signal Patience")
  signal = middle_of(tab, "Signal Patience")
  for is_up in [true, false, true] {
    press_at(tab, device, signal)
    expect (saved_game(tab).market.signal is not none) == is_up
  }
}

test "straight after a click on Run the engine, keys and clicks elsewhere all count" {
  tab = open_on(:desktop, 2)
  tab.click("Run the engine")
  for key in ["enter", "enter", "space", "r", "r"] { tab.press(key) }
  expect date(tab) == "Day 8"
  click_between(tab, Hex(15, 5), Hex(16, 6))
  expect tally(tab) == "23 in the shed, 7 on the ground"
  tab.click("Undo")
  tab.click("Undo")
  expect date(tab) == "Day 7"
}

test "half a second after a click on Run the engine, another counts" {
  tab = open_on(:desktop, 2)
  tab.click("Run the engine")
  wait(500ms)
  tab.click("Run the engine")
  expect date(tab) == "Day 4"
}
